// Works out what each entry of a zone file means, by RFC 1035 and RFC 2308. Where those leave it
// open, this does as BIND does. Lines count from 0.
import ./entries { Entry, Word }
import ./lifetimes { Lifetime }
import ./names { Name }
import ./record_data { Mistake, RecordData }
import ./record_types

// The origin at the top of the file. A name server gets it from its own settings.
pub type FirstOrigin = given(Name) | guessed(Name) | unknown

// Where a record's name and its lifetime came from. Each number is a line.
pub type OwnerSource = written | relative_to(Name) | inherited(Size)
pub type LifetimeSource = written | directive(Size) | earlier_record(Size) | soa_minimum(Size)

pub data Record {
  line: Size,
  last_line: Size,
  owner: Name,
  owner_source: OwnerSource,
  lifetime: Lifetime,
  lifetime_source: LifetimeSource,
  kind: Text,  // The type, in capitals.
  content: RecordData,
}

pub type Setting = origin(Name) | lifetime(Lifetime)
pub data Directive { line: Size, setting: Setting }

// An entry with a mistake in it, or, if `mistake` is none, an $INCLUDE or a $GENERATE.
pub data Unread {
  line: Size,
  last_line: Size,
  mistake: Text?,
  // These two are for telling whether it has changed.
  words: Text,
  inherits: Text,
}

// What can still be made out of an SOA that has a mistake in it.
pub data BrokenSoa {
  name: Name?,
  field_count: Size,
  third_field: u32?,  // This is the serial's place. It's none unless there's a number there.
}

// All that a file says, in the order of its lines.
pub data Listing {
  records: List<Record> = [],
  directives: List<Directive> = [],
  unread: List<Unread> = [],
  broken_soas: List<BrokenSoa> = [],  // Each of these is among the unread entries too.
}

// A lifetime that's handed down. Only one that's `absent` lets another stand in for it.
// `unreadable` has the line of the mistake.
type HandedDown = absent | unreadable(Size) | known(Lifetime, LifetimeSource)

// What an entry inherits from those above it. A name that couldn't be read becomes none, so that
// the entries below don't quietly take an older value.
type Context {
  origin: Name?,
  is_origin_stated: Bool,
  owner: (Name, Size)? = none,
  default_lifetime: HandedDown = :absent,
  last_lifetime: HandedDown = :absent,
}

// Guesses the zone from a file that's named db.ZONE, ZONE.zone or ZONE.db.
pub fn guess_origin(file_name: Str) -> FirstOrigin {
  stem = file_name.trim_prefix("db.").trim_suffix(".zone").trim_suffix(".db")
  (_, some(top_level)) = stem.cut_last('.') else return :unknown
  if stem == file_name or top_level.parse_digits(10) is not none { return :unknown }
  :guessed(names.full(stem) catch _ { return :unknown })
}

fn read_lifetime(word: Word) -> Lifetime {
  if not word.is_quoted and lifetimes.parse(word.text) is some(lifetime) { return lifetime }
  fail Mistake { message: "Expected a lifetime such as 3600 or 1h, but found {word.text}" }
}

// Returns none for a directive that stands for records which this editor doesn't read.
fn Context.read_directive(edit self, entry: Entry) -> Setting? {
  directive = entry.words[0].text.upper_ascii()
  match directive[..] {
    "$ORIGIN" => {
      previous = @origin.take()
      @is_origin_stated = true
      [_, word] = entry.words[..] else fail Mistake { message: "$ORIGIN takes one name." }
      origin = record_data.read_name(word, previous)
      @origin = origin
      :origin(origin)
    }
    "$TTL" => {
      @default_lifetime = :unreadable(entry.line)
      [_, word] = entry.words[..] else fail Mistake { message: "$TTL takes one lifetime." }
      lifetime = read_lifetime(word)
      @default_lifetime = :known(lifetime, :directive(entry.line))
      :lifetime(lifetime)
    }
    "$INCLUDE" | "$GENERATE" => none
    else => fail Mistake { message: "There's no directive called {directive}." }
  }
}

fn Context.read_owner(edit self, entry: Entry) -> (Name, OwnerSource) {
  if entry.is_indented {
    (name, line) = @owner else fail Mistake {
      message: "An indented line takes the name above it, and there's none that can be read.",
    }

    return (name, :inherited(line))
  }

  @owner = none
  word = entry.words[0]
  name = record_data.read_name(word, @origin)
  @owner = (name, entry.line)
  if names.is_relative(word.text) and @origin is some(origin) {
    return (name, :relative_to(origin))
  }

  // An SOA is at the top of its zone, so its full name is better than a guess.
  if not @is_origin_stated and soa_data(entry) is not none {
    (@origin, @is_origin_stated) = (name, true)
  }

  (name, :written)
}

// Reads the lifetime and the class, which are both optional and may come in either order. Returns
// the lifetime, and which word is the type.
fn Context.read_lifetime_and_class(edit self, entry: Entry) -> (Lifetime?, Size) {
  var lifetime: Lifetime? = none
  var has_class = false
  var at: Size = if entry.is_indented { 0 } else { 1 }
  while entry.words.get(at) is some(word) and not word.is_quoted {
    if not has_class and word.text.equals_no_case_ascii("IN") {
      has_class = true
    } else if lifetime is none and word.text[0].is_digit() {
      @last_lifetime = :unreadable(entry.line)
      seconds = read_lifetime(word)
      @last_lifetime = :known(seconds, :earlier_record(entry.line))
      lifetime = seconds
    } else {
      break
    }

    at += 1
  }

  (lifetime, at)
}

// The part of a record before its type, which is all that later records can inherit.
data Head { owner: Name, owner_source: OwnerSource, lifetime: Lifetime?, word_count: Size }

fn Context.read_head(edit self, entry: Entry) -> Head {
  (owner, owner_source) = @read_owner(entry) catch mistake {
    // A bad name doesn't stop the lifetime from being handed down.
    _ = @read_lifetime_and_class(entry) catch _ {}
    fail mistake
  }

  (lifetime, word_count) = @read_lifetime_and_class(entry)
  Head { owner, owner_source, lifetime, word_count }
}

fn Context.inherited_lifetime(self) -> HandedDown {
  if @default_lifetime is :absent { @last_lifetime } else { @default_lifetime }
}

fn Context.supply_lifetime(
  edit self,
  line: Size,
  content: RecordData,
) -> (Lifetime, LifetimeSource) {
  match @inherited_lifetime() {
    :known(lifetime, source) => return (lifetime, source)
    :unreadable(above) => fail Mistake {
      message: "The lifetime comes from line {above + 1}, which can't be read.",
    }
    :absent => {}
  }

  // Files from before $TTL use the SOA's last number as the default.
  if content.serial is not none and content.fields.last() is some(field) {
    minimum = lifetimes.parse(field)
      else fail Mistake { message: "{field} is too long a lifetime." }
    @default_lifetime = :known(minimum, :soa_minimum(line))
    return (minimum, :soa_minimum(line))
  }

  fail Mistake { message: "This record has no lifetime. Give it one, or add a $TTL line above." }
}

fn Context.read_record(edit self, entry: Entry) -> Record {
  claim if succeeds and result.content.serial is some(serial) {
    result.kind == "SOA" and serial.is_one_of(entry.words)
  }

  Head { owner, owner_source, lifetime: written_lifetime, word_count: at } = @read_head(entry)
  word = entry.words.get(at) else fail Mistake { message: "Expected a type such as A or MX." }
  kind = record_types.usual_name(entries.join([word]))
  fields = record_types.fields(kind) else {
    hint = if entry.is_indented and at == 0 { " A name can't be indented." } else { "" }
    fail Mistake { message: "Expected a type such as A or MX, but found {word.text}.{hint}" }
  }

  words = entry.words[at + 1..]
  is_raw = record_types.may_be_raw(kind) and entries.join(words.first_items(1)) == `\#`
  content = record_data.read(if is_raw { record_types.raw_fields } else { fields }, words, @origin)
  (lifetime, lifetime_source) = if written_lifetime is some(seconds) {
    (seconds, LifetimeSource.written)
  } else {
    @supply_lifetime(entry.line, content)
  }

  (line, last_line) = (entry.line, entry.last_line)
  Record { line, last_line, owner, owner_source, lifetime, lifetime_source, kind, content }
}

fn is_directive(entry: Entry) -> Bool {
  not entry.is_indented and not entry.words[0].is_quoted and entry.words[0].text.starts_with("$")
}

// Returns what follows the type, if the entry's first type is SOA. The rest may have mistakes.
fn soa_data(entry: Entry) -> [Word]? {
  if entry.words.is_empty() or is_directive(entry) { return none }
  for at, word in entry.words {
    if at == 0 and not entry.is_indented { continue }
    kind = record_types.usual_name(word.text)
    if kind == "SOA" { return entry.words[at + 1..] }
    if record_types.fields(kind) is not none { break }
  }

  none
}

// Call this once the entry has handed down its name.
fn Context.salvage_soa(self, entry: Entry) -> BrokenSoa? {
  fields = try soa_data(entry)
  BrokenSoa {
    name: if @owner is some((name, _)) { name } else { none },
    field_count: fields.size,
    third_field: if fields.get(2)?.text.parse_digits(10) is some(number) {
      u32.of(number)
    } else {
      none
    },
  }
}

fn Listing.add(edit self, entry: Entry, edit context: Context) {
  if entry.fault is some(fault) {
    // The lines below still inherit from this one, and not from an older one.
    if not entry.words.is_empty() {
      if is_directive(entry) {
        _ = context.read_directive(entry)
      } else {
        _ = context.read_head(entry)
      }
    }

    fail Mistake { message: fault.message }
  }

  if not is_directive(entry) {
    @records.push(context.read_record(entry))
  } else if context.read_directive(entry) is some(setting) {
    @directives.push(Directive { line: entry.line, setting })
  } else {
    @add_unread(entry, context, none)
  }
}

// Says what an entry that isn't read may take from the lines above it.
fn Context.describe_inherited(self, entry: Entry) -> Text {
  // An included file may start with an indented line.
  is_include = entry.words.first() is some(word) and word.text.equals_no_case_ascii("$INCLUDE")
  var parts = List<Text>()
  if @origin is some(origin) { parts.push("origin {origin.text}") }
  if (entry.is_indented or is_include) and @owner is some((name, _)) {
    parts.push("name {name.text}")
  }

  if @inherited_lifetime() is :known(lifetime, _) {
    parts.push("lifetime {lifetimes.format(lifetime)}")
  }

  if parts.is_empty() { "nothing to inherit" } else { parts.join(", ") }
}

fn Listing.add_unread(edit self, entry: Entry, context: Context, take mistake: Text?) {
  fault = if entry.fault is some(kind) { " ({kind.name.replace("_", " ")})" } else { "" }
  @unread.push(Unread {
    line: entry.line,
    last_line: entry.last_line,
    mistake,
    words: entries.join(entry.words) + fault,
    inherits: context.describe_inherited(entry),
  })
}

pub fn read(text: Str, first_origin: FirstOrigin) -> Listing {
  // A save writes over the serial's place, so that mustn't be off by even a byte.
  claim every record in result.records {
    if record.content.serial is some(serial) { record.kind == "SOA" and serial.is_in(text) }
  }

  var listing = Listing {}
  var context = match first_origin {
    :given(origin) => Context { origin, is_origin_stated: true }
    :guessed(origin) => Context { origin, is_origin_stated: false }
    :unknown => Context { origin: none, is_origin_stated: false }
  }

  for entry in entries.split(text) {
    listing.add(entry, edit context) catch e {
      listing.add_unread(entry, context, e.message)
      soa = context.salvage_soa(entry) else continue
      listing.broken_soas.push(soa)

      // This SOA's minimum would have been the default.
      if context.inherited_lifetime() is :absent {
        context.default_lifetime = :unreadable(entry.line)
      }
    }
  }

  listing
}

// Writes the record with nothing left out.
pub fn Record.spelled_out(self) -> Text {
  "{@owner.text} {@lifetime} IN {@kind} {@content.spelled_out()}"
}

// Returns the target if it's a machine, which needs an address. A target of . means that there's no
// such service (RFC 7505 and RFC 2782).
pub fn Record.host(self) -> Name? {
  name = try @content.target?.name
  if @kind[..] is "MX" | "NS" | "SRV" and not name.is_root() { name } else { none }
}

// Returns the first SOA that can be read, which is the one that names the zone.
pub fn Listing.soa(self) -> read Record? { @records.first_where(record => record.kind == "SOA") }

// Returns the record that this line is part of.
pub fn Listing.record_at(self, line: Size) -> read Record? {
  record = try @records.get(@records.partition_point(earlier => earlier.last_line < line))
  if record.line <= line { record } else { none }
}

// Returns the first line of the entry that this line is part of, which is where its problems are.
pub fn Listing.entry_start(self, line: Size) -> Size {
  if @record_at(line) is some(record) { return record.line }
  @unread.first_where(entry => entry.line <= line <= entry.last_line)?.line else line
}
