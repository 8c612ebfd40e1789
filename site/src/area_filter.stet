// The Area filters, which go by an area's one name however its lanes spell it. A screen gets its
// `areas` from `Server.overview.areas()`. It then draws an `AreaSelect` and narrows its lists with
// `is_in_area`, or else passes its data table's query through `filtered`.
import locale
import extra/data_table { Query }
import ../../share/spelling { plain_spelling }
import ../../src/lanes { Lane }
import ../../src/overview { Areas }

// An open filter or a saved link may have a spelling that no lane has any more. If the area has no
// lanes left, that's its name.
pub fn name_of(spelling: Str, areas: Areas) -> Text {
  if areas.get(spelling) is some(area) { return area.name }
  plain = plain_spelling(spelling)
  areas.values().first_where(area => plain_spelling(area.name) == plain)?.name else spelling
}

// `name` is from `name_of`, and stands for all the areas if it's empty.
pub fn is_in_area(lane: Lane, name: Str, areas: Areas) -> Bool {
  name.is_empty() or name_of(lane.area, areas) == name
}

// A table's query, with `filter` as its filters, and each area in that under its name.
pub fn filtered(query: Query, filter: Str, areas: Areas) -> Query {
  asked = Query { filter }
  var named = copy asked
  for spelling in asked.filter_values("area") {
    named = named.with_filter("area", spelling, false)
    named = named.with_filter("area", name_of(spelling, areas), true)
  }

  Query { ..query, filter: named.filter }
}

pub type AreaOrder =
  | natural           // "Ward 2" is before "Ward 10".
  | letter_by_letter  // "Ward 10" is before "Ward 2", and a chosen area with no lanes is last.

// Gives each area's name once. That includes the `chosen` one, even if it has no lanes.
pub fn names_in(areas: Areas, order: AreaOrder, chosen: Str = "") -> List<Text> {
  var distinct = areas.filter((spelling, area) => spelling == area.name).values()
  if order is :letter_by_letter { distinct.sort_by(area => area.lower_case) }
  var names = distinct.map(area => area.name)
  if not chosen.is_empty() and not names.has(chosen) { names.push(chosen) }
  if order is :natural { locale.sort_by(edit names, name => name) }
  names
}

pub view AreaSelect(edit area: Text, areas: Areas, order: AreaOrder = :natural) {
  live chosen = name_of(@area, areas)

  <select aria-label="Area" value={@chosen} on.change={@area = value}>
    <option value="">"All areas"</option>
    for name in names_in(areas, order, chosen: @chosen) { <option value={name}>{name}</option> }
  </select>
}
