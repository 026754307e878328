fn in_example(word: Str) -> Text { resolve(word, full("example.com")).text }

expect in_example("www") == "www.example.com."
expect in_example("@") == "example.com."
expect in_example("Mail.Example.NET.") == "mail.example.net."
expect in_example("mail.example.com") == "mail.example.com.example.com."
expect in_example(".") == "."
expect in_example(`\087ww`) == "www.example.com."

// An escaped dot isn't a final dot.
expect in_example(`john\.`) == `john\046.example.com.`
expect is_relative(each("@", "a.b", `john\.`)) and not is_relative(each(".", "a.", `a\\.`))

expect resolve(each("www", "@"), none) fails :no_origin
expect in_example(each("", "a..b", ".a", "a..")) fails :empty_label
expect in_example("caf\u{e9}") fails :bad_character
expect in_example(`a\`) fails :bad_escape

test "labels and names are limited as in DNS" {
  label = "a".repeat(63)
  expect in_example(label + "a") fails :long_label
  expect full("{label}.{label}.{label}.{`\.`.repeat(61)}").text.ends_with(".")
  expect full("{label}.{label}.{label}.{"a".repeat(62)}") fails :long_name
}

test "a name is within another only by whole labels" {
  zone = full("example.com")
  expect full(each("example.com", "a.b.example.com")).is_within(zone)
  expect not full(each("badexample.com", `a\.example.com`, "com", ".")).is_within(zone)
}

expect full("a.b").parent() == full("b")
expect full("b").parent() == root()
expect root().parent() is none

test "a name's text reads back as the same name" (word: Text) {
  name = full(word) catch _ { return }
  expect resolve(name.text, none) == name
}
