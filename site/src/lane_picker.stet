// A field for choosing an open lane by typing part of its name or its area.
import locale
import widgets/combobox { Option }
import ../../share/lane_search { Key }
import ../../src/lanes { Lane }
import ./words { say }

pub fn full_name(lane: Lane) -> Text { "{lane.name}, {lane.area}" }

fn option_for(lane: Lane) -> Option { Option { value: lane.id, label: full_name(lane) } }

fn matching(all: [Lane], typed: Str) -> List<Option> {
  words = lane_search.words_in(typed)
  var found = all.filter(lane => not lane.is_closed and Key(lane.name, lane.area).has(words))
  locale.sort_by(edit found, full_name)
  whole = found.filter(lane => lane_search.is_whole(lane.name, lane.area, typed))
  (whole + found.filter(lane => not whole.has(lane))).map(option_for)
}

pub view LanePicker(initial: Lane?) {
  live all = Server.lanes.list()
  var typed = ""
  live options = @all.map(known => matching(known, @typed))

  <div>
    <label>
      {say(:lane)}
      <combobox.SearchableSelect
        name="lane_id"
        options={@options}
        initial={initial.map(option_for)}
        no_options={say(:no_such_lane)}
        required
        on.search={@typed = value}
      />
    </label>
  </div>
}
