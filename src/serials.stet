// Serial numbers, which wrap around and are compared as RFC 1982 says.

// How far `serial` is past `other`, going up and wrapping around.
pub spec fn distance(serial: u32, other: u32) -> Int {
  (Int(serial) - Int(other)).floor_mod(1 << 32)
}

// A secondary server that holds `other` fetches the zone again only if this is true.
pub spec fn is_later(serial: u32, other: u32) -> Bool { 0 < distance(serial, other) < 1 << 31 }

fn is_ahead(serial: u32, other: u32) -> Bool { serial != other and serial -% other < 1 << 31 }

// RFC 2136 says that a serial shouldn't be 0, so the largest is followed by 1.
fn next(serial: u32) -> u32 {
  if serial == u32.max_value() { 1 } else { serial + 1 }
}

// Chooses the serial for a save that changes the records. `saved` is in the file now, and `typed`
// is in the editor. `seen` was in the file when this editor last read or wrote it. That's ahead of
// `saved` if someone has since put back an older copy, and secondaries may still hold it.
pub fn raise(saved: u32, seen: u32, typed: u32) -> u32 {
  claim is_later(result, saved)
  claim if 0 < distance(seen, saved) < 1 << 30 { is_later(result, seen) }
  claim if seen == saved and is_later(typed, saved) { result == typed }
  claim if seen == saved and not is_later(typed, saved) {
    result == max((saved + 1) % (1 << 32), 1)
  }

  latest = if is_ahead(seen, saved) and is_ahead(next(seen), saved) { seen } else { saved }
  if is_ahead(typed, latest) and is_ahead(typed, saved) { typed } else { next(latest) }
}

expect raise(41, 41, each(41, 40, 0, 4_000_000_000)) == 42
expect raise(41, 41, 2_027_010_800) == 2_027_010_800
expect raise(4_294_967_295, 4_294_967_295, 4_294_967_295) == 1
expect raise(50, 41, 41) == 51
expect raise(30, 41, 41) == 42
