// Domain names. Each has one spelling, so two Names are equal just when DNS takes them for the
// same.
import ./escapes

const max_label_bytes = 63  // Both limits come from RFC 1035.
const max_name_bytes = 255

const plain = ascii_set_where(c => c is '!'..='~' and c is not '.' | '\\' | '"' | ';' | '(' | ')')

// `text` is in lower case, and has a dot after each label. A dot inside a label is written \046.
pub type Name { pub readonly text: Text }
  claim @text.ends_with(".")

pub Name is Equal

pub table NameError | message: Str {
  no_origin         | "needs an origin: add an $ORIGIN line above it, or start with --origin"
  empty_label       | "has a dot with nothing before it"
  long_label        | "has a label of more than 63 characters"
  long_name         | "is longer than a name may be"
  bad_escape        | "has a bad backslash escape"
  bad_character     | "has a character that isn't plain ASCII, which may be invisible"
}

pub fn root() -> Name { Name { text: "." } }

pub fn Name.is_root(self) -> Bool { @text == "." }

// Returns the word's labels in their one spelling. It ends in a dot only if the word is a full
// name.
fn spell(word: Str) -> Text {
  var text = "", label_size = 0, at = 0
  while word.get(at) is some(written) {
    if written is not ' '..='~' { fail NameError.bad_character }
    if written == '.' {
      if label_size == 0 { fail NameError.empty_label }
      text.push('.')
      (label_size, at) = (0, at + 1)
      continue
    }

    (byte, next) = if written == '\\' {
      escapes.read(word, at) else fail NameError.bad_escape
    } else {
      (written, at + 1)
    }

    escapes.write(edit text, byte.lower_ascii(), plain)
    (label_size, at) = (label_size + 1, next)
    if label_size > max_label_bytes { fail NameError.long_label }
  }

  if text.is_empty() { fail NameError.empty_label }
  text
}

// Returns what a word in a zone file means. `@` is the origin, and a word with no final dot has the
// origin added to it.
pub fn resolve(word: Str, origin: Name?) -> Name {
  if word == "." { return root() }
  if word == "@" { return origin else fail NameError.no_origin }

  var text = spell(word)
  if not text.ends_with(".") {
    suffix = origin else fail NameError.no_origin
    text.push('.')
    if not suffix.is_root() { text.add(suffix.text) }
  }

  // DNS sends a length in place of each dot, and one more byte for the root.
  if escapes.byte_count(text) + 1 > max_name_bytes { fail NameError.long_name }
  Name { text }
}

// Returns true if the word depends on the origin. A final dot doesn't count if it's escaped.
pub fn is_relative(word: Str) -> Bool {
  front = word.strip_suffix(".") else return true
  (front.size - front.trim_end_chars("\\").size) % 2 == 1
}

pub fn has_unescaped_dot(word: Str) -> Bool { word.replace(`\\`, "").replace(`\.`, "").has('.') }

// Reads a name that's meant to be a full one, with or without its final dot.
pub fn full(word: Str) -> Name { resolve(word, root()) }

// Says of two names' texts that the first ends in all the labels of the second.
pub spec fn lies_within(name: [u8], ancestor: [u8]) -> Bool {
  opaque
  start = name.size - ancestor.size
  ancestor == "."
    or name == ancestor
    or (start > 0 and name[start - 1] == '.' and name[start..] == ancestor)
}

pub spec fn without_first_label(name: [u8]) -> [u8] {
  opaque

  claim if name.size > 1 { result.size < name.size }

  if name.find('.') is some(dot) and dot + 1 < name.size { name[dot + 1..] } else { "." }
}

pub spec fn wildcard_below(name: [u8]) -> [u8] {
  if name == "." { "*." } else { "*.".bytes + name }
}

// These four say that names form a tree, so that other proofs needn't look at their bytes.
pub proof fn ancestors_are_the_parents(name: [u8], ancestor: [u8]) {
  about without_first_label(name), lies_within(name, ancestor)
  claim if ancestor.size > 0 {
    lies_within(name, ancestor)
      == (name == ancestor or lies_within(without_first_label(name), ancestor))
  }
}

pub proof fn within_is_transitive(low: [u8], middle: [u8], high: [u8]) {
  about lies_within(low, middle), lies_within(middle, high)
  claim if lies_within(low, middle) and lies_within(middle, high) and high.size > 0 {
    lies_within(low, high)
  }
}

pub proof fn within_goes_one_way(name: [u8], other: [u8]) {
  about lies_within(name, other)
  claim if name.size > 0 and other.size > 0 {
    (lies_within(name, other) and lies_within(other, name)) == (name == other)
  }
}

pub proof fn ancestors_are_in_line(name: [u8], one: [u8], other: [u8]) {
  about lies_within(name, one), lies_within(name, other)
  claim if lies_within(name, one) and lies_within(name, other) {
    lies_within(one, other) or lies_within(other, one)
  }
}

// Returns true if this is `ancestor`, or a name below it.
pub fn Name.is_within(self, ancestor: Name) -> Bool {
  claim result == lies_within(@text, ancestor.text)

  if ancestor.is_root() { return true }
  front = @text.strip_suffix(ancestor.text) else return false
  front.is_empty() or front.ends_with(".")
}

pub fn Name.parent(self) -> Name? {
  claim if result is some(parent) { parent.text.size < @text.size }
  claim if result is some(parent) { parent.text == without_first_label(@text) } else { @is_root() }

  if @is_root() { return none }
  rest = @text[@text.find_or_end('.') + 1..]
  if rest.is_empty() { root() } else { Name { text: rest } }
}

// Returns the wildcard that's directly below this name.
pub fn Name.wildcard(self) -> Name {
  claim result.text == wildcard_below(@text)

  Name { text: if @is_root() { "*." } else { "*.{@text}" } }
}
