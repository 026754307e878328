import clock { FakeClock }
import system { FakeDisk }
import /test/key_codes { ctrl_end, ctrl_k, ctrl_n, ctrl_s, down, escape, retype }
import ./drawn_zones { Labels }
import ./test_editor { marks, open }
import ./test_zones { plain_zone }

with Clock = FakeClock.new(), Fs, Disk, FileInfo, FileControl = FakeDisk.new()

fn findings(lines: Str) -> List<Text> {
  zone = Zone.new("$TTL 1\nweb A 192.0.2.1\n{lines}", :given(names.full("x.com")))
  check(zone).map(problem => "{problem.severity.mark} {problem.message}")
}

expect findings(each("@ MX 1 web", "www CNAME web.x.com.", "@ MX 0 .", "a.b MX 1 web")).is_empty()

test "a target outside the zone is unchecked" {
  expect findings("a {each("CNAME", "MX 1", "NS", "PTR", "SRV 0 0 1", "HTTPS 1")} webx.com.")
    == ["? Unchecked: webx.com. is outside the zone."]
}

test "a lone dot is outside the zone too, unless the type takes it to mean no target" {
  expect findings("a {each("CNAME", "NS", "PTR", "DNAME")} .")
    == ["? Unchecked: . is outside the zone."]
  expect findings("a {each("SRV 0 0 0", "HTTPS 1", "SVCB 0", `NAPTR 1 1 u s r`)} .").is_empty()
}

fn by_wildcard(name: Str) -> Text {
  "W Only a wildcard answers for {name}.x.com. Mail goes to the wildcard's address."
}

test "a mail server that a wildcard answers for gets just one mark" {
  (wildcard, mark) = each(
    ("A 192.0.2.2", by_wildcard("a")),
    ("AAAA ::2", by_wildcard("a")),
    ("CNAME web", "W a.x.com. is an alias, which the target of MX mustn't be."),
  )

  unread = each("", "$INCLUDE more", "$GENERATE 1-2 a$ A 192.0.2.$")
  expect findings("@ MX 1 {each("a", "A.x.com.")}\n* {wildcard}\n{unread}") == [mark]
}

expect findings("@ MX 1 a.b.x.com.\n*.b A 192.0.2.2") == [by_wildcard("a.b")]
expect findings("@ MX 1 a\n* TXT t") == ["E a.x.com. has no address."]
expect findings("@ {each("NS a", "SRV 0 0 1 a", "MX 1 web", "MX 0 .")}\n* A 192.0.2.2").is_empty()

test "an MX whose server has only a wildcard's address gets a warning, and takes no y" {
  var editor = open("{plain_zone()}@ MX 10 mail\n* A 192.0.2.80\nwww CNAME web\nmail A 192.0.2.2\n")
  expect marks(editor.press("")).is_empty()
  shown = editor.press(down.repeat(10) + ctrl_k + ctrl_n)
  expect marks(shown) == ["8 W"] and shown.contains("Only a wildcard answers for mail.example.com.")
  expect editor.look_up("@ MX").contains("mail.example.com. is at 192.0.2.80")
  _ = editor.press(escape)
  expect editor.press("{ctrl_s}\r").contains("Saved.")

  expect marks(editor.press("{ctrl_end}$INCLUDE extra.inc\r")) == ["8 W", "11 ?"]
  expect marks(editor.press("mail AAAA 2001:db8::2\r")) == ["11 ?"]
  expect marks(editor.press(retype(8, "@ MX 10 mial"))) == ["8 W", "11 ?"]
  undotted = editor.press(retype(8, "@ MX 10 mail.example.net") + ctrl_n)
  expect undotted.contains(" 1 warning,") and undotted.contains("Is the final dot")
}

test "a missing final dot is caught" {
  expect findings("@ MX 1 web.x.com")
    == ["E web.x.com.x.com. doesn't exist. Is the final dot missing from web.x.com?"]
  expect findings("* A 192.0.2.1\n@ MX 1 mx.net\n MX 2 any") == [
    "W Only a wildcard answers for mx.net.x.com. Is the final dot missing from mx.net?",
    by_wildcard("any"),
  ]
  expect findings("x.com MX 1 web")
    == ["W x.com.x.com. has the zone's name twice. Is a final dot missing?"]
  expect findings("$ORIGIN sub\nweb.x.com A 192.0.2.1").size == 1
  expect findings("box.com A 192.0.2.1").is_empty()
}

test "a missing final dot is caught beside an $INCLUDE too" {
  expect findings("$INCLUDE keys\n@ MX 1 mx.net") == [
    "W As far as this editor reads, mx.net.x.com. doesn't exist. "
      + "Is the final dot missing from mx.net?",
  ]
}

expect findings("a CNAME gone") == ["E gone.x.com. doesn't exist."]
expect findings("a CNAME b\nc.b TXT t") == ["E b.x.com. has no records."]
expect findings("@ MX 1 a\na TXT t") == ["E a.x.com. has no address."]

expect findings("@ MX 1 a\na CNAME web")
  == ["W a.x.com. is an alias, which the target of MX mustn't be."]

expect findings("@ MX 1 192.0.2.1.") == ["E MX takes a name, but 192.0.2.1. is an address."]

expect findings("$INCLUDE more\na CNAME gone")
  == ["? Unchecked: as far as this editor reads, gone.x.com. doesn't exist."]

test "a delegation's own name server needs glue" {
  expect findings("sub NS ns.sub\nns.sub A 192.0.2.2").is_empty()
  expect findings("sub NS ns.sub")[0].starts_with("E ns.sub.x.com. needs an address")
  expect findings("sub NS web\na CNAME b.sub")
    == ["? Unchecked: b.sub.x.com. is left to the name servers of sub.x.com."]
}

test "glue that an $INCLUDE might supply is unchecked" {
  expect findings("sub NS ns.sub\n$INCLUDE glue")[0].starts_with("? Unchecked")
}

test "the zone's own name server needs no glue if it's left to other servers" {
  expect findings("sub NS web\n@ NS ns.sub")
    == ["? Unchecked: ns.sub.x.com. is left to the name servers of sub.x.com."]
}

test "a delegated target is unchecked for every record but the delegation itself" {
  (owner, kind) = (each("@", "a", "com.", "sub", "deep.sub"), each("NS", "MX 1", "CNAME", "PTR"))
  found = findings("sub NS web\n{owner} {kind} {each("sub", "ns.sub", "ns.deep.sub")}")
  expect found.size == 1
  expect found[0].starts_with(if owner == "sub" and kind == "NS" { "E" } else { "?" })
}

expect findings("old DNAME new\nwww.new A 192.0.2.2").is_empty()

test "a target that has what its type needs gets no mark" {
  (pointer, needed) = each(
    ("MX 1", "a A 192.0.2.2"),
    ("NS", "a AAAA ::2"),
    ("SRV 0 0 1", "* A 192.0.2.2"),
    ("HTTPS 1", "a CNAME web"),
    ("CNAME", "a TXT t"),
    ("CNAME", "* TXT t"),
    ("PTR", "a SRV 0 0 1 web"),
    ("DNAME", "b.a TXT t"),
    ("DNAME", "c.b.a TXT t"),
    ("DNAME", "*.a TXT t"),
  )

  expect findings("from {pointer} a\n{needed}{each("", "\n$INCLUDE more")}").is_empty()
}

test "a missing final dot is caught in the SOA's mailbox" {
  expect findings("@ SOA web hostmaster.x.com 1 1 1 1 1")
    == ["W The mailbox is hostmaster.x.com.x.com. Is the final dot missing from hostmaster.x.com?"]
}

test "a mailbox is marked only if it seems to lack its final dot" {
  mailbox = each("hostmaster.example.com", "hostmaster", `john\.smith`, "hostmaster.example.net.")
  found = marks(open(plain_zone().replace("hostmaster", mailbox)).press(""))
  expect found.join(", ") == if mailbox == "hostmaster.example.com" { "3 W" } else { "" }
}

type MailboxLabels = List<Labels> where 1 <= it.size <= 4

test "a mailbox gets a warning just if it has several labels and the origin is added" (
  labels: MailboxLabels,
  is_full: Bool,
) {
  mailbox = labels.map(label => label.written).join(".") + if is_full { "." } else { "" }
  has_several = labels.size > 1 or labels[0] is :two
  record = each("SOA web {mailbox} 1 1 1 1 1", "RP {mailbox} about.staff")
  found = findings("@ {record}\n{each("", "$INCLUDE more", "* TXT t")}")
  expect found.size == if has_several and not is_full { 1 } else { 0 }
  expect found.all(mark => mark.starts_with("W") and mark.ends_with("dot missing from {mailbox}?"))
}
