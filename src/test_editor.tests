// Runs the editor with no terminal, for the tests of its screen and its keys.
import clock { FakeClock }
import system { FakeDisk }
import time
import extra/term_ui as ui
import extra/tui { Frame }
import /test/key_codes { backspace, delete, down, end, escape, page_down, page_up, paste, up }
import ./app { App }
import ./records { FirstOrigin }
import ./test_zones { guessed, path }
import ./view { Screen }

with Clock = FakeClock.new(), Fs, Disk, FileInfo, FileControl = FakeDisk.new()

pub data TestEditor { screen: Screen, session: ui.Session }

pub fn TestEditor.frame(edit self) -> Frame {
  @session.render((edit provider) => with ui.View = edit provider { view.show(edit @screen, path) })
}

// Types the keys, and returns what's then on the screen.
pub fn TestEditor.press(edit self, keys: Str) -> Text {
  @session.send_keys(keys)
  @frame().text()
}

pub fn TestEditor.resize(edit self, size: (Int, Int)) -> Text {
  @session.resize(size)
  @frame().text()
}

pub fn open(text: Str, size: (Int, Int) = (80, 24), origin: FirstOrigin = guessed) -> TestEditor {
  Fs.files[path] = copy text.bytes
  app = App.new(path, text, origin)
  var editor = TestEditor { screen: Screen.new(app), session: ui.Session.new(size) }
  _ = editor.press("")
  editor
}

pub fn on_disk() -> Text { Fs.files[path].utf8_lossy() }

pub const noon_on_march_5 = "2027-03-05T12:00:00Z"

pub fn set_clock(moment: Str) {
  Clock.ms = (time.parse(moment) else panic("it's a time")).ms()
}

// Returns each mark in the margin, after its line's number.
pub fn marks(shown: Str) -> List<Text> {
  shown.lines().filter_map(row => {
    [line, mark, ..] = row.words().list()[..] else return none
    if mark is "E" | "W" | "?" { "{line} {mark}" } else { none }
  })
}

// Returns the rows inside the first dialog or panel, without its border and its scrollbar.
pub fn boxed_rows(shown: Str) -> List<Text> {
  rows = shown.lines().map(row => row.char_list())
  top = rows.find_where(row => row.has('╭')) else return []
  (left, right) = (rows[top].find('╭') else 0, rows[top].find('╮') else 0)
  var found = List<Text>()
  for row in rows[top + 1..] {
    if row.get(left) != '│' { break }
    found.push(row[left + 1..right].filter(c => c != '┃').map(c => "{c}").join("").trim())
  }

  found
}

// Returns what the first dialog or panel says, as if no line of it had wrapped.
pub fn boxed_text(shown: Str) -> Text { boxed_rows(shown).join(" ").words().list().join(" ") }

// Asks a question, and returns what's on the screen below it.
pub fn TestEditor.look_up(edit self, question: Str) -> Text {
  shown = @press(key_codes.ctrl_t + key_codes.ctrl_u + question)
  panel = shown.cut_text("Trial lookup").1 else panic("the panel is open")
  panel.lines()[2..].join("\n")
}

// Presses a key until the screen stays the same. Returns each screen, including the first.
pub fn TestEditor.page_through(edit self, key: Str) -> List<Text> {
  var pages: List<Text> = [@press("")]
  loop {
    shown = @press(key)
    if shown == pages.last() { return pages }
    pages.push(shown)
  }
}

pub table Stroke | keys: Str {
  up             | key_codes.up
  down           | key_codes.down
  right          | key_codes.right_arrow
  end            | key_codes.end
  page_down      | key_codes.page_down
  page_up        | key_codes.page_up
  delete         | key_codes.delete
  backspace      | key_codes.backspace
  enter          | "\r"
  tab            | "\t"
  escape         | key_codes.escape
  dot            | "."
  digit          | "7"
  yes            | "y"
  quote          | "\""
  bracket        | "("
  backslash      | "\\"
  comment        | ";"
  wide           | "語"
  accent         | "\u{301}"
  cut            | key_codes.ctrl_k
  paste          | key_codes.ctrl_u
  undo           | key_codes.ctrl_z
  problem        | key_codes.ctrl_n
  lookup         | key_codes.ctrl_t
  save           | key_codes.ctrl_s
  save_anyway    | "{key_codes.ctrl_s}y"
}

pub table Width | columns: Int {
  standard      | 80
  odd           | 93
  wide          | 200
}

// A screen of at least 80 columns and 10 rows, and most often a short one.
pub data DrawnSize { width: Width, extra_rows: u8, is_tall: Bool }

pub fn DrawnSize.value(self) -> (Int, Int) {
  (@width.columns, 10 + Int(@extra_rows) % if @is_tall { 32 } else { 4 })
}
