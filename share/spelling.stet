// When two names of a lane or an area are the same name.
import unicode

// Names have the same plain spelling if they differ only in capitals, spaces of any kind, and marks
// that can't be seen.
pub fn plain_spelling(name: Str) -> Text {
  seen = unicode.split_where(name, c => c.is_space() or unicode.is_default_ignorable(c))
  unicode.name_key(seen.join(""))
}
