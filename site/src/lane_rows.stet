// The rows of a table that's searched by lane and filtered by area.
import fields
import ../../share/lane_search { Key }
import ../../src/lanes { Lane }
import ../../src/overview { Areas }
import ./area_filter

// `area` is the area's one name, however the lane spells it. A table's own search heeds spaces
// and invisible marks, so `found_by` repeats for it the typed words that `lane_search` finds.
pub data LaneRow<T> { row: T, area: Text, found_by: Text }

pub LaneRow<T: fields.Fields> is fields.Fields

pub fn rows_of<T: Copy + Owned>(
  rows: [T],
  lane_of: fn(T) -> Lane,
  areas: Areas,
  search: Str,
) -> List<LaneRow<T>> {
  typed = search.words().list().map(word => (Text(word), lane_search.words_in(word)))
  var found = Map<Text, Text>()
  var listed = List<LaneRow<T>>()
  for row in rows {
    lane = lane_of(row)
    if not found.has(lane.id) { found[lane.id] = words_found(lane, typed) }
    area = area_filter.name_of(lane.area, areas)
    listed.push(LaneRow { row, area, found_by: found[lane.id] })
  }

  listed
}

// A comma is only ignored in a search that's all about the lane, or "Mar 2, 2027" would find every
// visit to Lane 2 that month.
fn words_found(lane: Lane, typed: [(Text, List<Key>)]) -> Text {
  if typed.is_empty() { return "" }
  key = Key(lane.name, lane.area)
  found = typed.filter(word => key.has(word.1)).map(word => word.0)
  found.filter(word => found.size == typed.size or not word.has(',')).join(" ")
}
