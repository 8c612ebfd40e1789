// A table's Area column, which filters and sorts by an area's one name however its lanes spell it.
import fields

pub data InArea<T> { row: T, area: Text }

pub InArea<T: fields.Fields> is fields.Fields

// `names` is from `overview.area_names`, which may not have heard of a new lane yet.
pub fn InArea.new<T: Copy>(row: T, spelling: Str, names: Map<Text, Text>) -> InArea<T> {
  InArea { row, area: names.get(spelling) else spelling }
}
