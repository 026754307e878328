// The only module that touches the disk.
import io

// How long to wait for another copy of this editor to finish its save.
const time_to_wait = 5s

pub fn open(path: Path) -> Text { io.read_text(path) }

// Returns none if the file has gone.
pub fn read_again(path: Path) -> Text? {
  io.read_text(path) catch io.Error { reason: :missing, .. } { none }
}

// Replaces the whole file in one step, but fails with `changed` unless it still holds `expected`.
pub fn replace(path: Path, expected: Text?, text: Str) {
  io.update(path, wait: time_to_wait, current => {
    if current != expected?.bytes { fail io.error(path, :changed) }
    copy text.bytes
  })
}
