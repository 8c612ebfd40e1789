import extra/data_table { Query }

// Some of these combine with the one before.
const letters = "aÉe\u{301}ßİᾳ7७र\u{93c}\u{94d}ऱ\u{200d} \u{a0},-"

fn text_of(choices: [u8]) -> Text {
  pieces = letters.chars.list()
  choices.map(it => "{pieces[Int(it) % pieces.size]}").join("")
}

// The plain search that a data table has, in the name and the area.
fn has_each_word(name: Str, area: Str, typed: Str) -> Bool {
  Query { search: typed.replace(",", " ") }.search_words()
    .all(word => text_search.contains(name, word) or text_search.contains(area, word))
}

test "a lane is found by whatever a plain search finds it by" (name: [u8], area: [u8]) {
  key = Key(text_of(name), text_of(area))
  for end in 0..=min(name.size, 8) {
    for start in 0..=end {
      typed = "{text_of(area[..area.size / 2])} {text_of(name[start..end])}"
      if has_each_word(text_of(name), text_of(area), typed) { expect key.has(words_in(typed)) }
    }
  }
}

expect Key("दुसर\u{93c}\u{094d}या गल्ली", "Aundh").has(words_in("दुसर"))
expect Key("Café Lane ७", "Aundh").has(words_in("cafelane7"))
expect Key("\u{94d}\u{93c}a", "Aundh").has(words_in("\u{93c}a"))
