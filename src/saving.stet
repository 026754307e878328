// Decides what a save will write. Nothing here touches the disk.
import time { Date }
import ./changes { Changes, says_the_same }
import ./losses { Loss }
import ./names { Name }
import ./record_data { SerialField }
import ./records { FirstOrigin, Listing }
import ./serials { Earlier, InFile, follows_dated, is_dated, is_later, is_one_past }

// The serial as it was before the save, as it's typed in the editor, and as it will be saved.
pub data SerialChange { earlier: Earlier, typed: SerialField, next: u32 }

pub data Renaming { from: Name, to: Name }

// `serial` is none if the text has no SOA.
pub data Plan {
  text: Text,
  changes: Changes,
  serial: SerialChange?,
  renaming: Renaming?,
  losses: List<Loss>,
}

// The records changed, and there's no one serial to raise.
pub table Refusal | message: Str {
  no_soa          | "the zone has no SOA that can be read"
  several_soas    | "the zone has more than one SOA"
}

pub fn serial_field(listing: Listing) -> SerialField? {
  listing.records.first_where(record => record.content.serial is not none)?.content.serial
}

fn soa_count(listing: Listing) -> Int {
  listing.records.count(record => record.content.serial is not none)
}

const soa_field_count = 7

fn serial_in(listing: Listing) -> InFile {
  if serial_field(listing) is some(serial) { return :readable(serial.number) }

  soa = listing.broken_soas.first_where(broken => broken.third_field is not none)
  number = soa?.third_field else return :missing

  // With too few or too many fields, nobody can tell which of them is the serial.
  if soa?.field_count == soa_field_count { :salvaged(number) } else { :doubtful(number) }
}

fn choose_serial(
  earlier: Earlier,
  after: Listing,
  has_changed: Bool,
  today: Date,
) -> SerialChange? {
  if has_changed and soa_count(after) > 1 { fail Refusal.several_soas }
  typed = serial_field(after) else {
    if has_changed { fail Refusal.no_soa }
    return none
  }

  next = if not has_changed and earlier.in_file is :readable(serial) {
    serial
  } else {
    serials.raise(earlier, typed.number, today)
  }

  SerialChange { earlier, typed, next }
}

// A mistake elsewhere in the file's SOA doesn't hide its name.
fn find_renaming(before: Listing, after: Listing) -> Renaming? {
  apparent = before.broken_soas.first_where(soa => soa.name is not none)?.name
  (from, to) = (try (before.soa()?.owner else apparent), try after.soa()?.owner)
  if from == to { none } else { Renaming { from, to } }
}

// The digits are left alone if they're right, even if they have leading zeros.
spec fn is_renumbered(draft: [u8], serial: SerialChange, text: [u8]) -> Bool {
  if serial.next == serial.typed.number { return text == draft }
  (start, end) = (serial.typed.start, serial.typed.end)
  start <= draft.size
    and end <= draft.size
    and text == draft[..start] + "{serial.next}".bytes + draft[end..]
}

pub spec fn writes_draft(planned: Plan, draft: [u8]) -> Bool {
  serial = planned.serial else return planned.text == draft
  serial.typed.is_in(draft) and is_renumbered(draft, serial, planned.text)
}

// If there was an SOA that could be read, there's still one of that name.
pub spec fn keeps_zone(before: Listing, after: Listing) -> Bool {
  soa = before.records.first_where(record => record.kind == "SOA") else return true
  any record in after.records { record.kind == "SOA" and record.owner == soa.owner }
}

// An SOA has a number that's plainly its serial, whether or not the rest of it can be read.
pub spec fn shows_serial(listing: Listing) -> Bool {
  (any record in listing.records { record.content.serial is not none })
    or (listing.broken_soas.first_where(soa => soa.third_field is not none) is some(broken)
      and broken.field_count == 7)
}

fn with_serial(draft: Str, serial: SerialChange) -> Text {
  proved require serial.next != serial.typed.number
  claim is_renumbered(draft, serial, result)

  "{draft[..serial.typed.start]}{serial.next}{draft[serial.typed.end..]}"
}

// Returns the text to write, and what that says. `listing` is what the draft says.
fn renumber(
  draft: Str,
  take listing: Listing,
  serial: SerialChange?,
  origin: FirstOrigin,
) -> (Text, Listing) {
  if serial is some(change) and change.next != change.typed.number {
    text = with_serial(draft, change)
    written = records.read(text, origin)
    if not changes.matches_in_order(listing, written)
        or serial_field(written)?.number != change.next {
      panic("a new serial changes nothing else")
    }

    return (text, written)
  }

  (draft, listing)
}

// Plans to replace `on_disk` with `draft`. `remembered` is the serial that was last opened or
// saved.
pub fn plan(on_disk: Str, draft: Str, origin: FirstOrigin, remembered: u32?, today: Date) -> Plan {
  spec was = records.read(on_disk, origin)
  spec now = records.read(draft, origin)

  // The draft is saved as it is, apart from the digits of its serial.
  claim if succeeds { writes_draft(result, draft) }

  // The text reads back as the draft's records, with the new serial. If the serial is rewritten,
  // that's checked on every call.
  claim if succeeds {
    says_the_same(now, records.read(result.text, origin))
      and serial_field(records.read(result.text, origin))?.number == result.serial?.next
  }

  claim if succeeds { result.serial?.typed == serial_field(now) }

  // The serial goes up if the records changed, and otherwise stays as it is in the file.
  claim if succeeds and not says_the_same(was, now) { result.serial is not none }
  claim if succeeds and serial_field(was) is some(in_file) and result.serial is some(serial) {
    if says_the_same(was, now) {
      serial.next == in_file.number
    } else {
      is_later(serial.next, in_file.number)
    }
  }

  // It takes just one step, unless it was typed over or a colleague has changed it.
  claim if succeeds and serial_field(was) is some(in_file) and result.serial is some(serial) {
    if not says_the_same(was, now)
        and remembered == in_file.number
        and serial.typed.number == in_file.number {
      if is_dated(in_file.number) {
        follows_dated(serial.next, in_file.number, today)
      } else {
        is_one_past(serial.next, in_file.number)
      }
    }
  }

  // A serial that isn't dated never jumps to today's date, unless that's typed.
  claim if succeeds and serial_field(was) is some(in_file) and result.serial is some(serial) {
    if not is_dated(in_file.number) and serial.next != in_file.number {
      serial.next == serial.typed.number
        or is_one_past(serial.next, in_file.number)
        or (remembered is some(last) and is_one_past(serial.next, last))
    }
  }

  claim if succeeds and result.serial is some(serial) {
    serial.earlier.is_unknown() == (not shows_serial(was) and remembered is none)
  }

  // The zone is still in the file unless the plan says that it's renamed.
  claim if succeeds and result.renaming is none {
    keeps_zone(was, records.read(result.text, origin))
  }

  claim if succeeds and result.losses.is_empty() {
    losses.keeps_mail(was, records.read(result.text, origin))
  }

  claim if succeeds { result.changes.is_empty() == says_the_same(was, now) }
  claim if succeeds { result.changes == changes.compare(was, now) }
  claim fails == (not says_the_same(was, now) and soa_count(now) != 1)

  (before, after) = (records.read(on_disk, origin), records.read(draft, origin))
  difference = changes.compare(before, after)
  earlier = Earlier { in_file: serial_in(before), remembered }
  serial = choose_serial(earlier, after, not difference.is_empty(), today)
  renaming = find_renaming(before, after)
  (text, written) = renumber(draft, after, serial, origin)
  Plan { text, changes: difference, serial, renaming, losses: losses.find(before, written) }
}
