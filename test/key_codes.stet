// What a terminal sends for each key. The tests in src/ and the script here share these.
pub const up = "\x1b[A"
pub const down = "\x1b[B"
pub const right_arrow = "\x1b[C"
pub const left_arrow = "\x1b[D"
pub const page_down = "\x1b[6~"
pub const page_up = "\x1b[5~"
pub const end = "\x1b[F"
pub const ctrl_home = "\x1b[1;5H"
pub const ctrl_end = "\x1b[1;5F"
pub const delete = "\x1b[3~"
pub const backspace = "\x7f"
pub const escape = "\x1b"
pub const ctrl_c = "\x03"
pub const ctrl_k = "\x0b"
pub const ctrl_n = "\x0e"
pub const ctrl_q = "\x11"
pub const ctrl_s = "\x13"
pub const ctrl_t = "\x14"
pub const ctrl_u = "\x15"
pub const ctrl_y = "\x19"
pub const ctrl_z = "\x1a"

pub fn paste(text: Str) -> Text { "\x1b[200~{text}\x1b[201~" }

// Lines count from 1, as they do on the screen.
pub fn go_to(line: Int) -> Text { ctrl_home + down.repeat(line - 1) }

pub fn retype(line: Int, text: Str) -> Text { "{go_to(line)}{ctrl_k}{text}\r" }

// Cuts every line of `file`, and pastes `draft` in their place.
pub fn paste_over(file: Str, draft: Str) -> Text {
  ctrl_home + ctrl_k.repeat(file.count("\n")) + paste(draft)
}
