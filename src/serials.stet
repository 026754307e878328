// Serial numbers, which wrap around and are compared as RFC 1982 says.
import time { Date }

// How far `serial` is past `other`, going up and wrapping around.
pub spec fn distance(serial: u32, other: u32) -> Int {
  (Int(serial) - Int(other)).floor_mod(1 << 32)
}

// A secondary server that holds `other` fetches the zone again only if this is true.
pub spec fn is_later(serial: u32, other: u32) -> Bool { 0 < distance(serial, other) < 1 << 31 }

// It has ten digits, and the first eight are a real date in the years 1990 to 2099.
pub spec fn is_dated(serial: u32) -> Bool {
  (year, month, day) = (serial / 1_000_000, serial % 1_000_000 / 10_000, serial % 10_000 / 100)
  1990 <= year <= 2099 and 1 <= month <= 12 and 1 <= day <= time.days_in_month(year, month)
}

pub spec fn is_one_past(serial: u32, other: u32) -> Bool {
  serial == max((other + 1) % (1 << 32), 1)
}

// What follows a dated serial is today's first, or if that's no step forward, the next that's
// dated.
pub spec fn follows_dated(serial: u32, other: u32, today: Date) -> Bool {
  first = ((today.year * 100 + today.month) * 100 + today.day) * 100 + 1
  if other < first and today.year <= 2099 { return serial == first }
  if other == 2099_12_31_99 { return serial == other + 1 }
  serial > other and is_dated(serial) and every skipped: u32 {
    if other < skipped < serial { not is_dated(skipped) }
  }
}

fn is_ahead(serial: u32, other: u32) -> Bool { serial != other and serial -% other < 1 << 31 }

// RFC 2136 says that a serial shouldn't be 0, so the largest is followed by 1.
fn next(serial: u32) -> u32 {
  if serial == u32.max_value() { 1 } else { serial + 1 }
}

fn is_in_dated_years(day: Date) -> Bool { 1990 <= day.year <= 2099 }

// A dated serial is YYYYMMDDnn, where nn counts that day's changes.
fn date_of(serial: u32) -> Date? {
  day = try Date.of(serial / 1_000_000, serial / 10_000 % 100, serial / 100 % 100)
  if is_in_dated_years(day) { day } else { none }
}

fn dated(day: Date, count: Int) -> u32? {
  if not is_in_dated_years(day) { return none }
  u32(day.year * 1_000_000 + day.month * 10_000 + day.day * 100 + count)
}

// Returns none if the serial isn't dated, or is the last one that is.
fn next_dated(serial: u32, today: Date) -> u32? {
  day = try date_of(serial)
  if day < today and dated(today, 1) is some(first) { return first }

  // A serial can't go back, so one that's dated after today counts on too.
  if serial % 100 < 99 { return serial + 1 }

  // At a month's end, adding one would make a day such as 32, and the date would never move again.
  dated(try day.plus_days(1), 0)
}

// Chooses the serial for a save that changes the records. `saved` is in the file now, and `typed`
// is in the editor. `seen` was in the file when this editor last read or wrote it. That's ahead of
// `saved` if someone has since put back an older copy, and secondaries may still hold it.
// `is_in_doubt` says that `saved` may be no serial at all. It's then only a number to go past.
pub fn raise(saved: u32, seen: u32, typed: u32, today: Date, is_in_doubt: Bool = false) -> u32 {
  claim is_later(result, saved)
  claim if 0 < distance(seen, saved) < 1 << 30 { is_later(result, seen) }
  claim if seen == saved and is_later(typed, saved) { result == typed }
  claim if seen == saved and not is_later(typed, saved) {
    if is_dated(saved) { follows_dated(result, saved, today) } else { is_one_past(result, saved) }
  }

  // A serial that isn't dated never jumps to today's date, unless that's typed.
  claim if not is_dated(saved) and not is_in_doubt {
    result == typed or is_one_past(result, saved) or is_one_past(result, seen)
  }

  latest = if is_ahead(seen, saved) and is_ahead(next(seen), saved) { seen } else { saved }
  if is_ahead(typed, latest) and is_ahead(typed, saved) { return typed }
  if date_of(saved) is none and not is_in_doubt { return next(latest) }
  if next_dated(latest, today) is some(serial) and is_ahead(serial, saved) { return serial }
  next(latest)
}
