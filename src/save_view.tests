// The save dialog: what it lists, its keys, and paging on a short screen. The other save_*.tests
// each try one rule of saving through this dialog.
import clock { FakeClock }
import system { FakeDisk }
import /test/key_codes {
  backspace, ctrl_end, ctrl_k, ctrl_q, ctrl_s, ctrl_t, ctrl_z, down, end, escape, page_down,
  page_up, paste, paste_over, retype,
}
import ./test_editor {
  DrawnSize, TestEditor, boxed_rows, noon_on_march_5, on_disk, open, set_clock,
}
import ./test_zones { path, plain_zone }

with Clock = FakeClock.new(), Fs, Disk, FileInfo, FileControl = FakeDisk.new()

const add_ftp = "{ctrl_end}ftp CNAME ns1"

test "a save shows its changes, and then raises the serial once" {
  var editor = open(plain_zone(41))
  shown = editor.press(add_ftp + ctrl_s)
  expect shown.contains("Records: 1 added. Serial 41 → 42.")
  expect shown.contains("+ ftp.example.com. 1h CNAME ns1.example.com.")
    and on_disk() == plain_zone(41)

  saved = plain_zone(42) + "ftp CNAME ns1"
  expect editor.press("\r").contains("Saved. Records: 1 added. Serial 41 → 42.")
  expect on_disk() == saved and not editor.screen.app.has_unsaved_edits()
  expect editor.press(ctrl_s).contains("nothing new to save")
  expect editor.press(" ; note{ctrl_s}\r")
    .contains("Saved. No records changed. The serial stays 42.")
  expect on_disk() == saved + " ; note"
}

test "Esc leaves the file alone, and errors take a y" {
  var editor = open(plain_zone(41))
  _ = editor.press(add_ftp + ctrl_s + escape)
  expect editor.press("x{ctrl_s}\r").contains("The zone has 1 error.")
    and on_disk() == plain_zone(41)
  expect editor.press("y").contains("Saved.") and on_disk().ends_with("ns1x")
}

test "nothing changes the text while a save is being reviewed" {
  var editor = open(plain_zone(41))
  keys = each("x", "\t", "\tx", backspace, ctrl_k, ctrl_z, "{ctrl_t}x", "{ctrl_q}nx", paste("x"))
  expect editor.press("{add_ftp}{ctrl_s}{keys}y").contains("Saved.")
  expect on_disk() == plain_zone(42) + "ftp CNAME ns1"
  expect editor.screen.app.buffer.text == on_disk()
}

test "a long list of changes leaves room for every reason for y" {
  var text = plain_zone(100)
  for number in 0..20 { text.add("n{number} CNAME gone\n") }
  var editor = open(text)
  Fs.files[path].extend("; a colleague's note")
  shown = editor.press(retype(1, "$ORIGIN exmaple.com.") + ctrl_s)
  expect shown.contains(each("Someone else", "renames the zone", "20 errors", "y save anyway"))
}

// Replaces the added lines with a broken alias, while a colleague adds a record.
fn clash(added: Str, rows: Int) -> TestEditor {
  set_clock(noon_on_march_5)
  var editor = open(plain_zone() + added, (80, rows))
  _ = editor.press("{down.repeat(7)}{ctrl_k.repeat(added.count("\n"))}www CNAME nope")
  Fs.files[path].extend("shop A 192.0.2.9\n")
  editor
}

const saved_zone = plain_zone(2027030501) + "www CNAME nope"

test "on a short screen the dialog opens at its first line, and all of it can be reached" {
  var editor = clash("@ MX 10 ns1\n@ TXT \"v=spf1 mx -all\"\n", each(10, 11, 12))
  first = editor.press(ctrl_s)
  expect boxed_rows(first)[0].starts_with("Someone else has changed the file")

  pages = editor.page_through(page_down)
  for part in ["its last MX.", "its SPF record.", "has 1 error.", "- shop.example.com. 1h A"] {
    expect pages.any(page => page.contains(part))
  }

  expect pages.all(page => page.contains("y save anyway") and page.contains("Esc back"))
  expect editor.page_through(page_up).last() == first
  expect editor.press("y").contains("Saved.") and on_disk() == saved_zone
}

fn many_reasons(rows: Int) -> TestEditor {
  var editor = clash("a MX 10 ns1\nb MX 10 ns1\nc MX 10 ns1\nd MX 10 ns1\n", rows)
  _ = editor.press(retype(1, "$ORIGIN exmaple.com."))
  editor
}

test "y waits until every reason has been shown" {
  var editor = many_reasons(10)
  theirs = on_disk()
  shown = editor.press("{ctrl_s}yy\r")
  expect on_disk() == theirs and shown.contains("PgDn")

  _ = editor.page_through(page_down)
  expect editor.press("y").contains("Saved.")
    and on_disk() == saved_zone.replace("example", "exmaple")
}

test "y saves at once if the reasons fit" {
  expect many_reasons(each(14, 40)).press("{ctrl_s}y").contains("Saved.")
  expect on_disk() == saved_zone.replace("example", "exmaple")
}

type Colleague = changes_file | removes_file | does_nothing

// The reasons why a save takes y. A long name for the zone makes them take more rows.
data Reasons {
  colleague: Colleague,
  keeps_name: Bool,
  has_serial: Bool,
  losses: u8,
  long_labels: u8,
}

// There's always an error too.
fn Reasons.edit_zone(self) -> TestEditor {
  name = "{"n".repeat(60)}.".repeat(@long_labels % 4) + "example.com."
  zone = plain_zone().replace("example.com.", name)
  var file = if @has_serial { copy zone } else { zone.replace("2024031502", "x") }
  for number in 0..@losses % 6 { file.add("m{number} MX 10 ns1\n") }
  draft =
    zone.replace("example", if @keeps_name { "example" } else { "exmaple" }) + "www CNAME nope"

  var editor = open(file, (1000, 60))
  _ = editor.press(paste_over(file, draft))
  match @colleague {
    :changes_file => Fs.files[path].extend("shop A 192.0.2.9\n")
    :removes_file => _ = Fs.files.swap_remove(path)
    :does_nothing => {}
  }

  editor
}

type Move =
  | page_down
  | page_up
  | down
  | end
  | resize(DrawnSize)
  | shrink_and_grow(DrawnSize)
  | grow_and_shrink_while_covered(DrawnSize)

type Moves = List<Move> where it.size <= 12

fn Move.make(self, edit editor: TestEditor) {
  _ = match self {
    :page_down => editor.press(page_down)
    :page_up => editor.press(page_up)
    :down => editor.press(down)
    :end => editor.press(end)
    :resize(size) => editor.resize(size.value())
    :shrink_and_grow(size) => {
      _ = editor.resize((40, 60))
      editor.resize(size.value())
    }
    :grow_and_shrink_while_covered(size) => {
      _ = editor.press(ctrl_q)
      _ = editor.resize((80, 60))
      _ = editor.resize(size.value())
      editor.press(escape)
    }
  }
}

fn without_blanks(rows: [Text]) -> Text { rows.join("").replace(" ", "") }

test "y saves just when all of every reason has been on the screen" (
  reasons: Reasons,
  size: DrawnSize,
  moves: Moves,
) {
  set_time_limit(120s)
  set_clock(noon_on_march_5)

  // The first screen has room for all of the dialog.
  var editor = reasons.edit_zone()
  whole = without_blanks(boxed_rows(editor.press(ctrl_s)))
  reasons_size = whole.cut_text("Records:").0.size
  var was_shown = List.filled(whole.size, false)
  _ = editor.press(escape)
  _ = editor.resize(size.value())
  expect whole.starts_with(without_blanks(boxed_rows(editor.press(ctrl_s))[..1]))

  for at in 0..=moves.size {
    rows = boxed_rows(editor.press(""))
    page = without_blanks(rows[..rows.size - 2])
    if whole.find_bytes(page) is some(start) {
      for place in start..start + page.size { was_shown[place] = true }
    }

    keys = rows[rows.size - 1]
    expect keys.contains("y save anyway") and without_blanks(rows).contains("2027030501")
    expect keys.contains("see every warning") == was_shown[..reasons_size].has(false)
    if moves.get(at) is some(move) { move.make(edit editor) }
  }

  expect editor.press("y").contains("Saved.") == not was_shown[..reasons_size].has(false)
}
