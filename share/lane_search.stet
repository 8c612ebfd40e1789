// Finding a lane by what someone has typed, in the picker and among their own tallies.
import text_search
import extra/data_table { Query }

// Any lane's name and area fit in this many bytes. The words are looked for in every row, so more
// would only keep the server busy.
const max_search_size = 500

// A lane is shown as "Lane 4, Kothrud", and may be typed with or without that comma.
pub fn words_in(typed: Str) -> List<Text> {
  Query { search: typed.first_bytes(max_search_size).replace(",", " ") }.search_words()
}

pub fn is_found(name: Str, area: Str, words: [Text]) -> Bool {
  words.all(word => text_search.contains(name, word) or text_search.contains(area, word))
}
