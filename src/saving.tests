import ./drawn_zones { DrawnEntry, DrawnRecord, DrawnZone, Layout }
import ./names

const march_5 = Date { year: 2027, month: 3, day: 5 }
const origin = records.guess_origin("x.com.zone")
const zone = "; 099\r\n@\t1h SOA a b (\r\n  099\t; serial\r\n  1 2 3 4 )\r\n\r\n  MX  10 mail ;099"

fn serial_of(text: Str) -> u32? { serial_field(records.read(text, origin))?.number }

fn saved(on_disk: Str, draft: Str, today: Date = march_5) -> Text {
  plan(on_disk, draft, origin, serial_of(on_disk), today).text
}

fn numbered(text: Str, serial: Str) -> Text { text.replace("099\t", "{serial}\t") }

const edited = zone.replace("MX  10", "MX  20")

expect saved(zone, edited) == numbered(edited, "100")
expect saved(zone, zone + " more") == zone + " more"

test "a typed serial is kept only if it's ahead and the records changed" {
  expect saved(zone, numbered(edited, "500")) == numbered(edited, "500")
  expect saved(zone, numbered(edited, "5")) == numbered(edited, "100")
  expect saved(zone, numbered(zone, each("5", "500"))) == numbered(zone, "99")
}

test "leading zeros aren't among a dated serial's ten digits" {
  (serial, next) = each(("02024031502", "2027030501"), ("0020240315", "20240316"))
  expect saved(numbered(zone, serial), numbered(edited, serial)) == numbered(edited, next)
}

test "mending a broken SOA raises the serial" {
  expect saved(zone.replace("SOA", "SAO"), zone) == numbered(zone, "100")
}

test "saving over a colleague's broken SOA goes on from their serial" {
  theirs = numbered(zone, "150").replace("3 4", "3x 4")
  expect plan(theirs, edited, origin, 99, march_5).text == numbered(edited, "151")
}

test "whatever else is wrong with the file's SOA, a save goes past its serial" (
  lowest: u32,
  offsets: (u16, u16, u16?),
) {
  (right, wrong) = each(
    ("@", "a..b"),
    ("@", ""),
    ("@", " @"),
    ("1h", "1x"),
    ("1h", "1h IM"),
    ("SOA a", "soa a.."),
    ("b (", "\"b\" ("),
    ("3 4", "3x 4"),
    ("3 4", "3"),
    ("3 4", "3 4 5"),
    (")", ""),
    (")", "))"),
    (")", ") \""),
  )

  (in_file, typed) = (lowest +% u32(offsets.0), lowest +% u32(offsets.1))
  remembered = offsets.2.map(offset => lowest +% u32(offset))
  on_disk = numbered(zone.replace(right, wrong), "{in_file}")
  expect serial_of(on_disk) is none

  written = serial_of(plan(on_disk, numbered(zone, "{typed}"), origin, remembered, march_5).text)
  for held in [in_file, remembered else typed] {
    expect written is some(serial) and 0 < serial -% held < 1 << 31
  }
}

test "a serial that's lost from the file goes on from the remembered one, or else may be behind" {
  (broken, draft) = (numbered(zone, "O99"), numbered(zone, "5"))
  known = plan(broken, draft, origin, 99, march_5).serial
  expect known?.next == 100 and known?.earlier.is_unknown() == false
  unknown = plan(broken, draft, origin, none, march_5).serial
  expect unknown?.next == 6 and unknown?.earlier.is_unknown() == true
  expect plan(broken, "{broken} more", origin, none, march_5).serial is none
}

test "changed records need one serial to raise" {
  expect saved(zone, zone.replace("099\t", "x")) fails :no_soa
  expect saved(zone, "{edited}\n{zone}") fails :several_soas
  expect saved("a 1 NS .", "a 1 NS . ; note") == "a 1 NS . ; note"
}

// The model reads and writes a serial's date as text.
fn model_date(serial: u32) -> Date? {
  digits = "{serial}"
  if digits.size != 10 or digits < "1990" or digits >= "2100" { return none }
  Date.parse("{digits[..4]}-{digits[4..6]}-{digits[6..8]}")
}

fn model_serial(day: Date, count: Int) -> u32 {
  digits = "{day}".replace("-", "") + count.zero_pad(2)
  u32(digits.to_int() else panic("these are digits"))
}

fn days_after(day: Date, days: Int) -> Date { day.plus_days(days) else panic("it's before 9999") }

fn model_next(serial: u32, today: Date) -> u32 {
  if serial == 2099_12_31_99 { return serial + 1 }
  day = model_date(serial) else return u32.of(Int(serial) + 1) else 1
  if day < today { return model_serial(today, 1) }
  if "{serial}".ends_with("99") { model_serial(days_after(day, 1), 0) } else { serial + 1 }
}

// Few numbers are dated, so some are drawn as dates around today.
type DrawnSerial = number(u32) | dated(days_ahead: i8, count: u8)

fn DrawnSerial.value(self) -> u32 {
  match self {
    :number(number) => number
    :dated(days_ahead, count) => model_serial(days_after(march_5, days_ahead), min(count, 99))
  }
}

type Edit = comment | host(u8) | serial(DrawnSerial) | move_clock(days: i8) | save

// This model keeps the zone as plain values, and knows nothing of how the editor reads one.
data Model { comments: Int = 0, host: u8 = 0, serial: u32 }

fn Model.text(self) -> Text {
  "{"; é 7\n".repeat(@comments)}@ 1 SOA a b ( {@serial} ; n\n 1 2 3 4 )\nwww A 192.0.2.{@host}\n"
}

test "a run of edits and saves matches a simple model" (first: DrawnSerial, edits: List<Edit>) {
  var on_disk = Model { serial: first.value() }, draft = on_disk, today = march_5
  for step in edits {
    match step {
      :comment => draft.comments += 1
      :host(number) => draft.host = number % 3
      :serial(drawn) => draft.serial = drawn.value()
      :move_clock(days) => today = days_after(march_5, days)
      :save => {
        written = saved(on_disk.text(), draft.text(), today)
        gain = (Int(draft.serial) - Int(on_disk.serial) + 4_294_967_296) % 4_294_967_296
        if draft.host == on_disk.host {
          draft.serial = on_disk.serial
        } else if gain == 0 or gain >= 2_147_483_648 {
          draft.serial = model_next(on_disk.serial, today)
        }

        expect written == draft.text()
        on_disk = draft
      }
    }
  }
}

test "only the serial of a drawn zone is rewritten, wherever its SOA is" (
  drawn: DrawnZone,
  place: u8,
  layout: Layout,
  serial: u32,
) {
  var entries = drawn.entries.filter(entry => not entry.statement.is_soa())
  _ = entries.pop()
  soa = DrawnRecord { name: :origin, lifetime: :plain, class: :absent, content: :soa(:plain) }
  entries.insert(Int(place) % (entries.size + 1), DrawnEntry { statement: :record(soa), layout })
  draft = DrawnZone { ..drawn, entries }

  on_disk = draft.text(serial) + "\ngone 1 TXT t"
  planned =
    plan(on_disk, draft.text(serial), :given(names.full(drawn_zones.first_origin)), serial, march_5)
  expect planned.text == draft.text(model_next(serial, march_5))
}

table Spelling | text: Str {
  plain        | "7200"
  with_unit    | "2h"
  dated        | "2024031502"
  mistyped     | "2x"
}

type SoaNumbers = List<Spelling> where it.size <= 8

test "a serial is known just when the SOA has all seven fields, and the third is a number" (
  numbers: SoaNumbers,
) {
  names_written = each("a b", "a", "", "a b c")
  fields = "{names_written} {numbers.map(number => number.text).join(" ")}"
  on_disk = each("@ 1h SOA {fields}", "@ 1h SOA ( {fields.replace(" ", " ; 1\n")} )")
  words = fields.words().list()
  is_known = words.size == 7 and words[2].bytes.all(byte => byte.is_digit())
  expect plan(on_disk, zone, origin, none, march_5).serial?.earlier.is_unknown() == not is_known
}
