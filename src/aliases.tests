import clock { FakeClock }
import system { FakeDisk }
import /test/key_codes { ctrl_end }
import ./lookups
import ./test_editor { open }
import ./test_zones { plain_zone }

with Clock = FakeClock.new(), Fs, Disk, FileInfo, FileControl = FakeDisk.new()

fn zone_of(lines: Str) -> Zone { Zone.new(lines, :given(names.full("x"))) }

fn conflict_lines(lines: Str) -> List<Size> {
  conflicts(zone_of(lines).listing.records).map(problem => problem.line)
}

fn loop_messages(lines: Str) -> List<Text> { loops(zone_of(lines)).map(problem => problem.message) }

test "an alias conflicts with an address or mail record, however its name is written" {
  other =
    "{each("www", "WWW.x.", `\119ww`, "")} {each("A 192.0.2.1", "AAAA ::1", "MX 1 a", "TXT t")}"
  expect conflict_lines("www 1 CNAME a\n{other}\nb A 192.0.2.1") == [0, 1]
}

expect conflict_lines("a 1 CNAME b\n NSEC b CNAME\nb MX 1 c\n A 192.0.2.1").is_empty()

test "a conflict is marked on both lines as it's typed" {
  var editor = open("{plain_zone()}www CNAME ns1\n")
  expect editor.press("").contains("0 errors")
  shown = editor.press("{ctrl_end} MX 1 ns1")
  expect shown.contains("8 E www.example.com.") and shown.contains("9 E www.example.com.")
  expect shown.contains("www.example.com. is an alias on line 8, so it can't have MX too.")
  expect shown.contains("2 errors")
}

expect loop_messages("a 1 CNAME b\nb CNAME c\nc CNAME b\nd CNAME e") == [
  "Alias loop: a.x. → b.x. → c.x. → b.x.",
  "Alias loop: b.x. → c.x. → b.x.",
  "Alias loop: c.x. → b.x. → c.x.",
]

expect loop_messages("* 1 CNAME gone") == ["Alias loop: *.x. → *.x."]
expect loop_messages("a 1 CNAME b.net.\nb.net. CNAME a").is_empty()

test "a long chain isn't a loop until it's closed" {
  var chain = ""
  for number in 0..300 { chain.add("n{number} 1 CNAME n{number + 1}\n") }
  expect loop_messages(chain).is_empty()
  messages = loop_messages("{chain}n300 CNAME n0")
  expect messages.size == 301 and messages[0].ends_with("n4.x. → …")
}

table Label    | text: Str {
  a            | "a"
  b            | "b"
  c            | "c"
  below_a      | "b.a"
  star         | "*"
  star_below_a | "*.a"
  outside      | "a.net."
}

test "an alias is flagged just when a lookup of its target loops" (pairs: List<(Label, Label)>) {
  zone = zone_of(pairs.map(((name, target)) => "{name.text} 1 CNAME {target.text}").join("\n"))
  flagged = loops(zone).map(problem => problem.line)
  for line, (_, target) in pairs {
    asked = names.resolve(target.text, zone.apex)
    expect flagged.has(line) == (lookups.answer(zone, asked).ending is :alias_loop)
  }
}
