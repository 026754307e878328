// Serial numbers, which wrap around and are compared as RFC 1982 says.
import time { Date }

// How far `serial` is past `other`, going up and wrapping around.
pub spec fn distance(serial: u32, other: u32) -> Int {
  (Int(serial) - Int(other)).floor_mod(1 << 32)
}

// A secondary server that holds `other` fetches the zone again only if this is true.
pub spec fn is_later(serial: u32, other: u32) -> Bool { 0 < distance(serial, other) < 1 << 31 }

// It has ten digits, and the first eight are a real date in the years 1990 to 2099.
pub spec fn is_dated(serial: u32) -> Bool {
  (year, month, day) = (serial / 1_000_000, serial % 1_000_000 / 10_000, serial % 10_000 / 100)
  1990 <= year <= 2099 and 1 <= month <= 12 and 1 <= day <= time.days_in_month(year, month)
}

pub spec fn is_one_past(serial: u32, other: u32) -> Bool {
  serial == max((other + 1) % (1 << 32), 1)
}

// What follows a dated serial is today's first, or if that's no step forward, the next that's
// dated.
pub spec fn follows_dated(serial: u32, other: u32, today: Date) -> Bool {
  first = ((today.year * 100 + today.month) * 100 + today.day) * 100 + 1
  if other < first and today.year <= 2099 { return serial == first }
  if other == 2099_12_31_99 { return serial == other + 1 }
  serial > other and is_dated(serial) and every skipped: u32 {
    if other < skipped < serial { not is_dated(skipped) }
  }
}

fn is_ahead(serial: u32, other: u32) -> Bool { serial != other and serial -% other < 1 << 31 }

// RFC 2136 says that a serial shouldn't be 0, so the largest is followed by 1.
fn next(serial: u32) -> u32 {
  if serial == u32.max_value() { 1 } else { serial + 1 }
}

fn is_in_dated_years(day: Date) -> Bool { 1990 <= day.year <= 2099 }

// A dated serial is YYYYMMDDnn, where nn counts that day's changes.
fn date_of(serial: u32) -> Date? {
  day = try Date.of(serial / 1_000_000, serial / 10_000 % 100, serial / 100 % 100)
  if is_in_dated_years(day) { day } else { none }
}

fn dated(day: Date, count: Int) -> u32? {
  if not is_in_dated_years(day) { return none }
  u32(day.year * 1_000_000 + day.month * 10_000 + day.day * 100 + count)
}

// Returns none if the serial isn't dated, or is the last one that is.
fn next_dated(serial: u32, today: Date) -> u32? {
  claim if result is some(following) { follows_dated(following, serial, today) }

  day = try date_of(serial)
  if day < today and dated(today, 1) is some(first) { return first }

  // A serial can't go back, so one that's dated after today counts on too.
  if serial % 100 < 99 { return serial + 1 }

  // At a month's end, adding one would make a day such as 32, and the date would never move again.
  dated(try day.plus_days(1), 0)
}

// What the file on the disk says of its serial.
pub type InFile =
  | readable(u32)
  | salvaged(u32)  // Its SOA has a mistake, but this is plainly the serial.
  | doubtful(u32)  // This may be a period or half of a serial, so it's only a number to go past.
  | missing

fn InFile.number(self) -> u32? {
  match self {
    :readable(number) | :salvaged(number) | :doubtful(number) => number
    :missing => none
  }
}

fn InFile.sure_serial(self) -> u32? {
  match self {
    :readable(serial) | :salvaged(serial) => serial
    :doubtful(_) | :missing => none
  }
}

// Serials wrap around, so one that's past a later serial may still not be past the file's.
fn InFile.is_passed_by(self, serial: u32) -> Bool {
  number = @number() else return true
  is_ahead(serial, number)
}

// All that's known of the serial before a save. `remembered` was in the file when this editor last
// opened or saved it. That's ahead of the file's if someone has since put back an older copy, and
// secondaries may still hold it.
pub data Earlier { in_file: InFile, remembered: u32? }

// If this is true, any new serial may be behind what secondaries hold.
pub fn Earlier.is_unknown(self) -> Bool { @in_file.sure_serial() is none and @remembered is none }

// Returns the latest serial that secondaries may hold.
fn Earlier.latest(self, typed: u32) -> u32 {
  if @remembered is none and @in_file is :readable(serial) { return serial }

  // If no SOA has been read, the serial that's typed may be the one that they hold.
  other = @remembered else typed
  number = @in_file.number() else return other
  if is_ahead(other, number) and is_ahead(next(other), number) { other } else { number }
}

// The serials that secondaries may hold: first the file's number, and then the one that this editor
// has. If there's only one, it's given twice.
spec fn candidates(earlier: Earlier, typed: u32) -> (u32, u32) {
  match earlier.in_file {
    :readable(serial) => (serial, earlier.remembered else serial)
    :salvaged(number) | :doubtful(number) => (number, earlier.remembered else typed)
    :missing => (earlier.remembered else typed, earlier.remembered else typed)
  }
}

// Chooses the serial for a save that changes the records. `typed` is the one in the editor.
pub fn raise(earlier: Earlier, typed: u32, today: Date) -> u32 {
  spec first = candidates(earlier, typed).0
  spec second = candidates(earlier, typed).1

  claim is_later(result, first)
  claim if 0 < distance(second, first) < 1 << 30 { is_later(result, second) }
  claim if second == first and is_later(typed, first) { result == typed }
  claim if second == first and not is_later(typed, first) {
    if is_dated(first) { follows_dated(result, first, today) } else { is_one_past(result, first) }
  }

  // A serial that isn't dated never jumps to today's date, unless that's typed.
  claim if not is_dated(first) and earlier.in_file is not :doubtful(_) {
    result == typed or is_one_past(result, first) or is_one_past(result, second)
  }

  (in_file, latest) = (earlier.in_file, earlier.latest(typed))
  if is_ahead(typed, latest) and in_file.is_passed_by(typed) { return typed }
  if in_file.sure_serial() is some(serial) and date_of(serial) is none { return next(latest) }
  if next_dated(latest, today) is some(serial) and in_file.is_passed_by(serial) { return serial }
  next(latest)
}
