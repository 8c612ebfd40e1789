// The Area filters, which go by an area's one name however its lanes spell it.
import locale
import extra/data_table { Query }
import ../../share/spelling { plain_spelling }
import ../../src/lanes { Lane }

// An open filter or a saved link may have a spelling that no lane has any more. If the area has no
// lanes left, that's its name.
pub fn name_among(areas: [Text], spelling: Str) -> Text {
  plain = plain_spelling(spelling)
  areas.first_where(area => plain_spelling(area) == plain) else spelling
}

// `names` is from `overview.area_names`.
pub fn name_of(spelling: Str, names: Map<Text, Text>) -> Text {
  names.get(spelling) else name_among(names.values(), spelling)
}

// `name` is from `name_of`, and stands for all the areas if it's empty.
pub fn is_in_area(lane: Lane, name: Str, names: Map<Text, Text>) -> Bool {
  name.is_empty() or name_of(lane.area, names) == name
}

// A table's query, with `filter` as its filters, and each area in that under its name.
pub fn filtered(query: Query, filter: Str, names: Map<Text, Text>) -> Query {
  asked = Query { filter }
  var named = copy asked
  for spelling in asked.filter_values("area") {
    named = named.with_filter("area", spelling, false)
    named = named.with_filter("area", name_of(spelling, names), true)
  }

  Query { ..query, filter: named.filter }
}

pub view AreaSelect(edit area: Text, names: Map<Text, Text>) {
  live chosen = name_of(@area, names)

  <select aria-label="Area" value={@chosen} on.change={@area = value}>
    <option value="">"All areas"</option>
    for name in choices(@chosen, names) { <option value={name}>{name}</option> }
  </select>
}

// They include the chosen one, even if it's no longer listed.
fn choices(chosen: Str, names: Map<Text, Text>) -> List<Text> {
  var listed = names.filter((spelling, name) => spelling == name).values()
  if not chosen.is_empty() and not listed.has(chosen) { listed.push(chosen) }
  locale.sort_by(edit listed, name => name)
  listed
}
