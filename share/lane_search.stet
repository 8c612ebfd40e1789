// Finding a lane by what someone has typed, in the picker and in every search.
import text_search
import unicode
import ./spelling { plain_spelling }

// Any lane's name and area fit in this many bytes. The words are looked for in every lane, so more
// would only keep the server busy.
const max_search_size = 500

// A lane or a typed word, in the two forms that are compared. Both ignore capitals and accents.
// `plain` ignores spaces and invisible marks too, but joins some letters to the marks that follow,
// so it takes `folded` to find "दुसऱ्या" while it's half typed.
pub type Key { folded: Text, plain: Text }

fn key_of(text: Str) -> Key {
  Key {
    folded: text_search.fold(text),
    plain: text_search.fold(plain_spelling(text)).replace(",", ""),
  }
}

pub fn Key.new(name: Str, area: Str) -> Key { key_of("{name} {area}") }

// A lane is shown as "Lane 4, Kothrud", and may be typed with or without that comma.
pub fn words_in(typed: Str) -> List<Key> {
  unicode.words(typed.first_bytes(max_search_size).replace(",", " ")).map(key_of)
}

pub fn Key.has(self, words: [Key]) -> Bool {
  words.all(word => @plain.contains(word.plain) or @folded.contains(word.folded))
}

// Whether this is the lane's whole name and area. A comma tells "Lane 1, 13" from "Lane 11, 3".
pub fn is_whole(name: Str, area: Str, typed: Str) -> Bool {
  plain = plain_spelling(typed)
  plain == plain_spelling("{name},{area}") or plain == plain_spelling("{name}{area}")
}
