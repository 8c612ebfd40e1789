// The Area filters, which go by an area's one name however its lanes spell it.
import locale
import ../../src/lanes { Lane }

// An empty `area` stands for all of them. A saved link may have any of an area's spellings.
pub fn is_in_area(lane: Lane, area: Str, names: Map<Text, Text>) -> Bool {
  area.is_empty() or (names.get(lane.area) else lane.area) == (names.get(area) else area)
}

pub view AreaSelect(edit area: Text, names: Map<Text, Text>) {
  <select aria-label="Area" value={edit @area}>
    <option value="">"All areas"</option>
    for name in choices(@area, names) { <option value={name}>{name}</option> }
  </select>
}

// They include the chosen one, even if it's no longer listed.
fn choices(chosen: Str, names: Map<Text, Text>) -> List<Text> {
  var listed = names.filter((spelling, name) => spelling == name).values()
  if not chosen.is_empty() and not listed.has(chosen) { listed.push(chosen) }
  locale.sort_by(edit listed, name => name)
  listed
}
