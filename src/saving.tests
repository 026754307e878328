import ./drawn_zones { DrawnEntry, DrawnRecord, DrawnZone, Layout }
import ./names

const origin = records.guess_origin("x.com.zone")
const zone = "; 099\r\n@\t1h SOA a b (\r\n  099\t; serial\r\n  1 2 3 4 )\r\n\r\n  MX  10 mail ;099"

fn serial_of(text: Str) -> u32? { serial_field(records.read(text, origin))?.number }

fn saved(on_disk: Str, draft: Str) -> Text { plan(on_disk, draft, origin, serial_of(on_disk)).text }

fn numbered(text: Str, serial: Str) -> Text { text.replace("099\t", "{serial}\t") }

const edited = zone.replace("MX  10", "MX  20")

expect saved(zone, edited) == numbered(edited, "100")
expect saved(zone, zone + " more") == zone + " more"

test "a typed serial is kept only if it's ahead and the records changed" {
  expect saved(zone, numbered(edited, "500")) == numbered(edited, "500")
  expect saved(zone, numbered(edited, "5")) == numbered(edited, "100")
  expect saved(zone, numbered(zone, each("5", "500"))) == numbered(zone, "99")
}

test "mending a broken SOA raises the serial" {
  expect saved(zone.replace("SOA", "SAO"), zone) == numbered(zone, "100")
}

test "saving over a colleague's broken SOA goes on from their serial" {
  theirs = numbered(zone, "150").replace("3 4", "3x 4")
  expect plan(theirs, edited, origin, 99).text == numbered(edited, "151")
}

test "whatever else is wrong with the file's SOA, a save goes past its serial" (
  lowest: u32,
  offsets: (u16, u16, u16?),
) {
  (right, wrong) = each(
    ("@", "a..b"),
    ("@", ""),
    ("@", " @"),
    ("1h", "1x"),
    ("1h", "1h IM"),
    ("SOA a", "soa a.."),
    ("b (", "\"b\" ("),
    ("3 4", "3x 4"),
    ("3 4", "3"),
    ("3 4", "3 4 5"),
    (")", ""),
    (")", "))"),
    (")", ") \""),
  )

  (in_file, typed) = (lowest +% u32(offsets.0), lowest +% u32(offsets.1))
  seen = offsets.2.map(offset => lowest +% u32(offset))
  on_disk = numbered(zone.replace(right, wrong), "{in_file}")
  expect serial_of(on_disk) is none

  written = serial_of(plan(on_disk, numbered(zone, "{typed}"), origin, seen).text)
  for held in [in_file, seen else typed] {
    expect written is some(serial) and 0 < serial -% held < 1 << 31
  }
}

test "a serial that's lost from the file goes on from the last one seen, or else may be behind" {
  (broken, draft) = (numbered(zone, "O99"), numbered(zone, "5"))
  expect plan(broken, draft, origin, 99).serial
    is some(SerialChange { next: 100, may_be_behind: false, .. })
  expect plan(broken, draft, origin, none).serial
    is some(SerialChange { next: 6, may_be_behind: true, .. })
  expect plan(broken, "{broken} more", origin, none).serial is none
}

test "changed records need one serial to raise" {
  expect saved(zone, zone.replace("099\t", "x")) fails :no_soa
  expect saved(zone, "{edited}\n{zone}") fails :several_soas
  expect saved("a 1 NS .", "a 1 NS . ; note") == "a 1 NS . ; note"
}

type Edit = comment | host(u8) | serial(u32) | save

// This model keeps the zone as plain values, and knows nothing of how the editor reads one.
data Model { comments: Int = 0, host: u8 = 0, serial: u32 }

fn Model.text(self) -> Text {
  "{"; é 7\n".repeat(@comments)}@ 1 SOA a b ( {@serial} ; n\n 1 2 3 4 )\nwww A 192.0.2.{@host}\n"
}

test "a run of edits and saves matches a simple model" (first: u32, edits: List<Edit>) {
  var on_disk = Model { serial: first }, draft = on_disk
  for step in edits {
    match step {
      :comment => draft.comments += 1
      :host(number) => draft.host = number % 3
      :serial(number) => draft.serial = number
      :save => {
        written = saved(on_disk.text(), draft.text())
        gain = (Int(draft.serial) - Int(on_disk.serial) + 4_294_967_296) % 4_294_967_296
        if draft.host == on_disk.host {
          draft.serial = on_disk.serial
        } else if gain == 0 or gain >= 2_147_483_648 {
          draft.serial = u32.of(Int(on_disk.serial) + 1) else 1
        }

        expect written == draft.text()
        on_disk = draft
      }
    }
  }
}

test "only the serial of a drawn zone is rewritten, wherever its SOA is" (
  drawn: DrawnZone,
  place: u8,
  layout: Layout,
  serial: u32,
) {
  var entries = drawn.entries.filter(entry => not entry.statement.is_soa())
  _ = entries.pop()
  soa = DrawnRecord { name: :origin, lifetime: :plain, class: :absent, content: :soa(:plain) }
  entries.insert(Int(place) % (entries.size + 1), DrawnEntry { statement: :record(soa), layout })
  draft = DrawnZone { ..drawn, entries }

  on_disk = draft.text(serial) + "\ngone 1 TXT t"
  planned = plan(on_disk, draft.text(serial), :given(names.full(drawn_zones.first_origin)), serial)
  expect planned.text == draft.text(u32.of(Int(serial) + 1) else 1)
}
