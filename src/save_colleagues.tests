// Saving a file that someone else has changed or removed.
import clock { FakeClock }
import system { FakeDisk }
import /test/key_codes { ctrl_end, ctrl_s, escape }
import ./test_editor { boxed_text, noon_on_march_5, on_disk, open, set_clock }
import ./test_zones { path, plain_zone }

with Clock = FakeClock.new(), Fs, Disk, FileInfo, FileControl = FakeDisk.new()

test "a file that has gone is saved only after a y" {
  var editor = open(plain_zone(41))
  _ = Fs.files.swap_remove(path)
  expect editor.press("{ctrl_s}\r").contains("has been removed") and not Fs.files.has(path)
  expect editor.press("y").contains("The serial stays 41.") and on_disk() == plain_zone(41)
}

test "an SOA that a colleague breaks takes a y for their change, and not for its serial" {
  set_clock(noon_on_march_5)
  var editor = open(plain_zone())
  _ = editor.press("{ctrl_end}www A 192.0.2.3")
  theirs = plain_zone().replace("2h ", "")
  Fs.files[path] = copy theirs.bytes

  said = boxed_text(editor.press("{ctrl_s}\r"))
  expect said.contains("Someone else has changed the file") and not said.contains("may be behind")
  expect on_disk() == theirs
  expect editor.press("y").contains("Saved.")
  expect on_disk() == plain_zone(2027030501) + "www A 192.0.2.3"
}

// One version of a file that two people edit. Each of their records is a line of its own.
data Version { serial: Int = 98, lines: Text = "", records: List<Int> = [] }

fn Version.text(self) -> Text { "{@lines}@ 1 SOA a. b. {@serial} 1 1 1 1\n NS a.\n" }

// Adds a line above the SOA, and returns it.
fn Version.add(edit self, number: Int, is_record: Bool) -> Text {
  line = if is_record { "n{number} 1 TXT t\n" } else { "; note {number}\n" }
  @lines.add(line)
  if is_record { @records.push(number) }
  line
}

fn Version.change_on_disk(edit self, number: Int, is_record: Bool) {
  _ = @add(number, is_record)
  if is_record { @serial += 1 }
  Fs.files[path] = @text().into_bytes()
}

type Turn =
  | mine(is_record: Bool)
  | theirs(is_record: Bool)
  | save(insists: Bool)
  | theirs_during_review(is_record: Bool)

type Turns = List<Turn> where it.size <= 12

test "saves among a colleague's changes match a simple model" (turns: Turns) {
  set_time_limit(120s)
  var file = Version {}, draft = file, remembered = file, editor = open(file.text())
  for number, turn in turns {
    match turn {
      :mine(is_record) => _ = editor.press(draft.add(number, is_record))
      :theirs(is_record) => file.change_on_disk(number, is_record)
      _ if draft == remembered and file == remembered =>
        expect editor.press(ctrl_s).contains("nothing new")
      :theirs_during_review(is_record) => {
        _ = editor.press(ctrl_s)
        file.change_on_disk(number, is_record)
        expect editor.press("y").contains("Not saved: someone has just changed")
      }
      :save(insists) => {
        expect editor.press(ctrl_s).contains("Someone else has changed") == (file != remembered)
        _ = editor.press(if insists { "y" } else { "\r{escape}" })
        if insists or file == remembered {
          draft.serial = if draft.records == file.records { file.serial } else { file.serial + 1 }
          (file, remembered) = (copy draft, draft)
        }
      }
    }

    expect on_disk() == file.text() and editor.screen.app.buffer.text == draft.text()
  }
}
