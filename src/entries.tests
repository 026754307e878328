fn joined(text: Str) -> List<Text> { split(text).map(entry => join(entry.words)) }

expect joined("a  b;c\r\n\r\n  ; d\n\te") == ["a b", "e"]
expect joined(`a "b ; (c" "" d"e"`) == [`a "b ; (c" "" d "e"`]
expect joined(`a\;b\ c "d\"e"`) == [`a\;b\ c "d\"e"`]

test "parentheses carry an entry over lines" {
  entries = split("; top\na (b ; ) no\n c)\n d\n")
  expect entries.map(entry => (entry.line, entry.last_line, entry.is_indented))
    == [(1, 2, false), (3, 3, true)]
  expect join(entries[0].words) == "a b c"
}

expect split("a \"b\nc").map(entry => entry.fault) == [:unclosed_quote, none]
expect split("a )\nc").map(entry => entry.fault) == [:unopened_bracket, none]
expect split("a (\nc").map(entry => entry.fault) == [:unclosed_bracket]

test "each word is where it says, whatever the text" (text: Text) {
  for entry in split(text) {
    expect entry.last_line <= text.count("\n")
    for word in entry.words {
      expect text.slice(word.at, word.at + word.text.size) == word.text
    }
  }
}
