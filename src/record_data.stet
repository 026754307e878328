// Reads what follows a record's type. The result has one spelling for each meaning, so two records
// that are only written differently compare as equal.
import addr
import codec
import ./entries { Word }
import ./escapes
import ./lifetimes
import ./names { Name }
import ./record_types { Field }

// Why an entry can't be read, as a sentence for the user.
pub data Mistake { message: Text }

// `is_relative` means that the origin was added to what was written.
pub data Target { name: Name, written: Text, is_relative: Bool }

// A serial number, and where its digits are in the file.
pub data SerialField { number: u32, start: Size, end: Size }

// The text has nothing but the serial's digits in its place.
pub spec fn SerialField.is_in(self, text: [u8]) -> Bool {
  @start <= @end <= text.size and text[@start..@end].parse_digits(10) == Int(@number)
}

pub spec fn SerialField.is_one_of(self, words: [Word]) -> Bool {
  any word in words {
    @start == word.at
      and @end == word.at + word.text.size
      and word.text.parse_digits(10) == Int(@number)
  }
}

pub data RecordData {
  // Every field, with names in full. An SOA's serial is left out, since saving looks after that.
  fields: List<Text> = [],
  target: Target? = none,
  mailbox: Target? = none,
  serial: SerialField? = none,
  has_unquoted_string: Bool = false,
}

const max_string_bytes = 255  // RFC 1035, section 3.3

const plain_in_string = ascii_set_where(c => c is ' '..='~' and c is not '"' | '\\')
const hex_digits = ascii_set("0123456789abcdefABCDEF")
const base64_digits = ascii_set_where(c => c is 'a'..='z' | 'A'..='Z' | '0'..='9' | '+' | '/' | '=')

pub fn read_name(word: Word, origin: Name?) -> Name {
  if word.is_quoted {
    fail Mistake { message: "The name \"{word.text}\" can't be in quotes." }
  }

  names.resolve(word.text, origin) catch e {
    fail Mistake { message: "The name {word.text} {e.message}." }
  }
}

fn read_target(word: Word, origin: Name?) -> Target {
  is_relative = names.is_relative(word.text)
  Target { name: read_name(word, origin), written: word.text, is_relative }
}

fn read_string(word: Word) -> Text {
  var text = "", at: Size = 0
  while word.text.get(at) is some(written) {
    (byte, next) = if written == '\\' {
      escapes.read(word.text, at) else fail Mistake { message: "A string has a bad escape." }
    } else {
      (written, at + 1)
    }

    escapes.write(edit text, byte, plain_in_string)
    at = next
  }

  text
}

// Reads a string that DNS sends with a length of one byte.
fn read_short_string(word: Word) -> Text {
  text = read_string(word)
  size = escapes.byte_count(text)
  if size > max_string_bytes {
    fail Mistake { message: "A string has {size} bytes. Split it into strings of 255 or fewer." }
  }

  text
}

// Spaces may break up a long run of digits, and mean nothing.
fn read_digits(words: [Word], digits: AsciiSet) -> Text? {
  text = words.map(word => word.text).join("")
  if text.bytes.all(byte => digits.has(byte)) { text } else { none }
}

fn read_hex(words: [Word]) -> Text? {
  digits = try read_digits(words, hex_digits)
  if digits.size % 2 == 0 { digits.lower_ascii() } else { none }
}

fn read_raw(words: [Word]) -> Text? {
  [mark, length, ..] = words else return none
  if mark.text != `\#` { return none }
  size = try u16.of(try length.text.parse_digits(10))
  digits = try read_hex(words[2..])
  if digits.size != 2 * Int(size) { return none }
  "\\# {size} {digits}".trim_end()
}

// Reads key, key=value or key="value", any number of times and in any order (RFC 9460).
fn read_parameters(words: [Word]) -> Text? {
  var parameters = List<Text>(), at: Size = 0
  while words.get(at) is some(word) {
    if word.is_quoted { return none }
    at += 1
    (key, rest) = word.text.cut('=')
    var value = Word { ..word, text: rest else "" }

    // A quote starts a new word, so only its place shows that there was no space before it.
    if rest == ""
        and words.get(at) is some(next)
        and next.is_quoted
        and next.at == word.at + word.text.size + 1 {
      (value, at) = (next, at + 1)
    }

    parameters.push(if value.text.is_empty() { "{key}" } else { "{key}=\"{read_string(value)}\"" })
  }

  parameters.sorted().join(" ")
}

// Returns the field that these words spell, or none if they don't suit it.
fn read_field(field: Field, words: [Word], origin: Name?) -> Text? {
  claim if succeeds and field is :serial and result is some(text) {
    text.parse_digits(10) == words[0].text.parse_digits(10)
  }

  word = words[0]
  if word.is_quoted and field is not :string | :strings | :words { return none }

  match field {
    :ipv4 => if addr.parse(word.text) is some(ip) and ip is :v4(_) { "{ip}" } else { none }
    :ipv6 => if addr.parse(word.text) is some(ip) and ip is :v6(..) { "{ip}" } else { none }
    :byte => "{try u8.of(try word.text.parse_digits(10))}"
    :number => "{try u16.of(try word.text.parse_digits(10))}"
    :serial => "{try u32.of(try word.text.parse_digits(10))}"
    :period => "{try lifetimes.parse_seconds(word.text)}"
    :target | :mailbox | :other_name => read_name(word, origin).text
    :tag => word.text.lower_ascii()
    :string => "\"{read_string(word)}\""
    :strings => words.map(part => "\"{read_short_string(part)}\"").join(" ")
    :hex => read_hex(words)
    :base64 => read_digits(words, base64_digits)
    :raw => read_raw(words)
    :parameters => read_parameters(words)
    :words => entries.join(words)
  }
}

pub fn read(fields: [Field], words: [Word], origin: Name?) -> RecordData {
  claim if succeeds and result.serial is some(serial) {
    fields.has(:serial) and serial.is_one_of(words)
  }

  var content = RecordData {}, at: Size = 0
  for field in fields {
    if at == words.size and field is :parameters | :words { break }
    word = words.get(at) else fail Mistake { message: "Expected {field.description} at the end." }
    takes_rest = field is :strings | :hex | :base64 | :raw | :parameters | :words
    end = if takes_rest { words.size } else { at + 1 }
    text = read_field(field, words[at..end], origin) else fail Mistake {
      message: "Expected {field.description}, but found {entries.join(words[at..end])}",
    }

    at = end
    if field is :serial and text.parse_digits(10) is some(number) {
      content.serial = SerialField {
        number: u32(number),
        start: word.at,
        end: word.at + word.text.size,
      }

      continue
    }

    if field is :target { content.target = read_target(word, origin) }
    if field is :mailbox { content.mailbox = read_target(word, origin) }
    if field is :strings {
      content.has_unquoted_string = words.any(part => not part.is_quoted)
    }

    content.fields.push(text)
  }

  if at < words.size {
    fail Mistake { message: "There's more than this type takes: {entries.join(words[at..])}" }
  }

  content
}

// Writes the fields as a zone file would, with the serial in its place after the SOA's two names.
pub fn RecordData.spelled_out(self) -> Text {
  serial = @serial else return @fields.join(" ")
  "{@fields[..2].join(" ")} {serial.number} {@fields[2..].join(" ")}"
}

// Raw strings each start with their length. Returns none if the last is cut short.
fn join_raw_strings(raw: [u8]) -> List<u8>? {
  var bytes = List<u8>(), at = 0
  while raw.get(at) is some(length) {
    end = at + 1 + Int(length)
    bytes.extend(try raw.slice(at + 1, end))
    at = end
  }

  bytes
}

// Returns the bytes of the strings in a TXT's one field, with nothing between them.
pub fn join_strings(field: Str) -> List<u8>? {
  if field.starts_with(`\#`) {
    return join_raw_strings(try codec.from_hex(try field.words().get(2)))
  }

  var bytes = List<u8>(), at: Size = 0, is_in_string = false
  bytes.reserve(field.size)
  while field.get(at) is some(written) {
    (byte, next) = if written == '\\' { try escapes.read(field, at) } else { (written, at + 1) }
    if written == '"' { is_in_string = not is_in_string } else if is_in_string { bytes.push(byte) }
    at = next
  }

  bytes
}
