// A record's lifetime (its TTL), and the other periods that a zone file writes in the same way.

pub type Lifetime = Int where 0 <= it <= 2_147_483_647  // RFC 2181, section 8

const units: List<(u8, Int)> = [('w', 604_800), ('d', 86_400), ('h', 3600), ('m', 60), ('s', 1)]
const digits = ascii_set("0123456789")

// Reads a number of seconds, such as 5400 or 1h30m.
pub fn parse_seconds(word: [u8]) -> u32? {
  if word.skip(0, digits) == word.size { return u32.of(try word.parse_digits(10)) }

  var total: u32 = 0, at = 0
  while at < word.size {
    end = word.skip(at, digits)
    count = try u32.of(try word[at..end].parse_digits(10))
    letter = (try word.get(end)).lower_ascii()
    unit = try units.first_where(each_unit => each_unit.0 == letter)
    total = try u32.of(Int(total) + Int(count) * unit.1)
    at = end + 1
  }

  total
}

pub fn parse(word: [u8]) -> Lifetime? { Lifetime.of(try parse_seconds(word)) }

// Writes a lifetime in the largest units that it fills, as in 1h30m.
pub fn format(lifetime: Lifetime) -> Text {
  var text = "", left: Int = lifetime
  for (letter, seconds) in units {
    if left >= seconds { text.add("{left / seconds}{Char(letter)}") }
    left %= seconds
  }

  if text.is_empty() { "0s" } else { text }
}

expect parse(each("5400", "1h30m", "90M", "05400")) == 5400
expect parse("2147483647") == 2_147_483_647
expect parse(each("", "h", "1h30", "1x", "-1", "+1", "2147483648", "9999w", "1.5h")) is none
expect format(694_861) == "1w1d1h1m1s"

test "a lifetime reads back as it's shown" (lifetime: Lifetime) {
  expect parse(format(lifetime)) == lifetime
}
