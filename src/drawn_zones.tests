// Zone files for tests to generate. A zone is drawn as plain values, which are written out as text
// and also say what that text means. None of the editor's code is used for either.

// The origin at the top of each file.
pub const first_origin = "example.com."

pub table Labels | written: Str | meaning: Str {
  plain          | "www"        | "www"
  capitals       | "WwW"        | "www"
  escaped        | `\119ww`     | "www"
  two            | "a.b"        | "a.b"
  final_dot      | `a\.`        | `a\046`
  backslash      | `a\\`        | `a\092`
  punctuation    | `\;\(`       | `\059\040`
  star           | "*"          | "*"
  like_a_number  | "300"        | "300"
  like_a_class   | "IN"         | "in"
  like_a_type    | "MX"         | "mx"
}

pub type DrawnName = origin | relative(Labels) | inside(Labels) | outside(Labels)

pub table Period | written: Str | seconds: Int | shown: Str {
  zero           | "0"          | 0            | "0s"
  plain          | "300"        | 300          | "5m"
  minutes        | "5M"         | 300          | "5m"
  mixed          | "1h30m"      | 5400         | "1h30m"
  long           | "8d"         | 691_200      | "1w1d"
}

pub type DrawnData = address | alias(DrawnName) | mail(DrawnName) | text | soa(Period)

pub type Class = absent | before_lifetime | after_lifetime

pub data DrawnRecord { name: DrawnName?, lifetime: Period?, class: Class, content: DrawnData }

// Records have two cases, so that they're drawn more often than the others.
pub type Statement =
  | record(DrawnRecord)
  | bare_record(DrawnData)
  | origin(DrawnName)
  | default_lifetime(Period)

pub table Gap | text: Str {
  space       | " "
  tabs        | "\t \t"
}

// What separates the words between parentheses.
pub table Fold | text: Str {
  space        | " "
  flush_left   | "\n"
  comment      | "; ) \"é\n\n  "
}

pub table Trailer | text: Str {
  nothing         | ""
  comment         | ";( 41 \""
  blank_lines     | " \n\n\t"
  old_lines       | "\n;$TTL 9\n;old 9 A 192.0.2.9\n  ; $ORIGIN old."
}

// `brackets` has the word that they open after, which wraps around. They close after the last.
pub data Layout { gap: Gap, brackets: (u8, Fold)?, trailer: Trailer, is_lower_case: Bool }

pub data DrawnEntry { statement: Statement, layout: Layout }

// Few enough that relative origins can't add up to too long a name.
pub type DrawnEntries = List<DrawnEntry> where it.size <= 30

pub data DrawnZone { entries: DrawnEntries, has_crlf: Bool, has_final_newline: Bool }

fn Statement.as_record(self) -> DrawnRecord? {
  match self {
    :record(record) => record
    :bare_record(content) => DrawnRecord { name: none, lifetime: none, class: :absent, content }
    :origin(_) | :default_lifetime(_) => none
  }
}

pub fn Statement.is_soa(self) -> Bool { @as_record()?.content is some(:soa(_)) }

fn DrawnName.written(self) -> Text {
  match self {
    :origin => "@"
    :relative(labels) => labels.written
    :inside(labels) => "{labels.written}.Example.COM."
    :outside(labels) => "{labels.written}."
  }
}

fn DrawnData.words(self, serial: u32) -> List<Text> {
  match self {
    :address => ["A", "192.0.2.1"]
    :alias(target) => ["CNAME", target.written()]
    :mail(target) => ["MX", "10", target.written()]
    :text => ["TXT", `"; ( \" é"`, "$ttl"]
    :soa(minimum) => ["SOA", "ns", "41", "{serial}", "41", "2h", "4w", minimum.written]
  }
}

// A record with no name starts with an empty word, which indents it.
fn DrawnRecord.words(self, serial: u32) -> List<Text> {
  var words: List<Text> = [@name.map(name => name.written()) else ""]
  if @class is :before_lifetime { words.push("IN") }
  if @lifetime is some(period) { words.push(period.written) }
  if @class is :after_lifetime { words.push("IN") }
  words + @content.words(serial)
}

fn Statement.words(self, serial: u32) -> List<Text> {
  match self {
    :origin(name) => ["$ORIGIN", name.written()]
    :default_lifetime(period) => ["$TTL", period.written]
    else => (@as_record() else panic("the rest are records")).words(serial)
  }
}

// Leaves out the trailer.
fn DrawnEntry.text(self, serial: u32) -> Text {
  gap = @layout.gap.text
  var words = @statement.words(serial)
  if @layout.is_lower_case { words = words.map(word => word.lower_ascii()) }
  (after, fold) = @layout.brackets else return words.join(gap)
  at = Int(after) % words.size + 1
  "{words[..at].join(gap)}{gap}({words[at..].join(fold.text)})"
}

pub fn DrawnZone.text(self, serial: u32) -> Text {
  var text = @entries.map(entry => entry.text(serial) + entry.layout.trailer.text).join("\n")
  if @has_final_newline { text.add("\n") }
  if @has_crlf { text.replace("\n", "\r\n") } else { text }
}

// The editor carries what's inherited down the file. These look back up it instead.
fn DrawnName.meaning(self, above: [Statement]) -> Text {
  match self {
    :origin => origin_after(above)
    :relative(labels) => "{labels.meaning}.{origin_after(above)}"
    :inside(labels) => "{labels.meaning}.example.com."
    :outside(labels) => "{labels.meaning}."
  }
}

fn origin_after(above: [Statement]) -> Text {
  for at, statement in reverse above {
    if statement is :origin(name) { return name.meaning(above[..at]) }
  }

  first_origin
}

fn last_owner(statements: [Statement]) -> Text? {
  for at, statement in reverse statements {
    if statement is :record(record) and record.name is some(name) {
      return name.meaning(statements[..at])
    }
  }

  none
}

// Returns the lifetime for a record that has none of its own, and is the last of these.
fn inherited_lifetime(statements: [Statement]) -> Period? {
  for statement in reverse statements {
    if statement is :default_lifetime(period) { return period }
  }

  // An SOA's minimum acts as $TTL if no lifetime has been written yet. With no name, the SOA can't
  // be read, and so neither can the records that would take its minimum.
  var last_written: Period? = none
  for at, statement in statements {
    record = statement.as_record() else continue
    last_written = record.lifetime else last_written
    has_name = last_owner(statements[..at + 1]) is not none
    if last_written is none and record.content is :soa(minimum) {
      return if has_name { minimum } else { none }
    }
  }

  last_written
}

fn DrawnData.meaning(self, above: [Statement], serial: Str) -> Text {
  origin = origin_after(above)
  match self {
    :address => "A 192.0.2.1"
    :alias(target) => "CNAME {target.meaning(above)}"
    :mail(target) => "MX 10 {target.meaning(above)}"
    :text => `TXT "; ( \034 \195\169" "$ttl"`
    :soa(minimum) => "SOA ns.{origin} 41.{origin} {serial} 41 7200 2419200 {minimum.seconds}"
  }
}

// `content` is the type and its data. Lines count from 0.
pub data Meaning { line: Int, last_line: Int, owner: Text, lifetime: Period, content: Text }

// Leaves out a record that has no name or no lifetime to inherit.
pub fn DrawnZone.meanings(self, serial: Str) -> List<Meaning> {
  statements = @entries.map(entry => entry.statement)
  var found = List<Meaning>(), line = 0
  for at, entry in @entries {
    last_line = line + entry.text(0).count("\n")
    if entry.statement.as_record() is some(record)
        and last_owner(statements[..at + 1]) is some(owner)
        and (record.lifetime else inherited_lifetime(statements[..at + 1])) is some(lifetime) {
      content = record.content.meaning(statements[..at], serial)
      found.push(Meaning { line, last_line, owner, lifetime, content })
    }

    line = last_line + entry.layout.trailer.text.count("\n") + 1
  }

  found
}
