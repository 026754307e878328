// The backslash escapes of RFC 1035, section 5.1, which names and strings share.

// Returns the byte that the escape at `at` stands for, and where the escape ends. `\065` is a byte
// by its decimal number, and a backslash before anything but a digit is that character itself.
pub fn read(text: [u8], at: Size) -> (u8, Size)? {
  first = try text.get(at + 1)
  if not first.is_digit() { return (first, at + 2) }
  number = try (try text.slice(at + 1, at + 4)).parse_digits(10)
  (try u8.of(number), at + 4)
}

// Adds a byte as itself if it's in `plain`, and otherwise by its number.
pub fn write(edit out: Text, byte: u8, plain: AsciiSet) {
  if plain.has(byte) { out.push_char(Char(byte)) } else { out.add("\\{Int(byte).zero_pad(3)}") }
}

// Counts the bytes that went into a text that `write` made.
pub fn byte_count(text: Str) -> Int { text.size - 3 * text.count("\\") }

expect read(`a\.b`, 1) == ('.', 3)
expect read(`\0651`, 0) == ('A', 4)
expect read(each(`\`, `\12`, `\12x`, `\256`), 0) is none
