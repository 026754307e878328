// Reads a type and its data, in example.com.
fn read_line(line: Str) -> RecordData {
  words = entries.split(line)[0].words
  fields = record_types.fields(words[0].text) else panic("no such type")
  read(fields, words[1..], names.full("example.com") catch _ { panic("it's a name") })
}

fn spelled(line: Str) -> Text {
  read_line(line).spelled_out() catch e { e.message }
}

expect spelled("A 192.0.2.1") == "192.0.2.1"
expect spelled("AAAA 2001:DB8:0:0::1") == "2001:db8::1"
expect spelled("MX 010 Mail") == "10 mail.example.com."
expect spelled("SRV 0 5 5060 sip.example.net.") == "0 5 5060 sip.example.net."

expect spelled("SOA ns admin 7 1d 2h 4w 60")
  == "ns.example.com. admin.example.com. 7 86400 7200 2419200 60"

expect spelled(`TXT "a \"B\"; \099" d ""`) == `"a \034B\034; c" "d" ""`
expect spelled(`CAA 0 Issue "ca.example"`) == `0 issue "ca.example"`
expect spelled("TLSA 3 1 1 AB cd") == "3 1 1 abcd"
expect spelled("HTTPS 1 .") == "1 ."
expect spelled(`HTTPS 1 . alpn="h2,h3"`) == `1 . alpn="h2,h3"`
expect spelled(`TYPE65534 \# 1 00`) == `\# 1 00`

expect spelled("A 192.0.2.256") == "Expected an IPv4 address, but found 192.0.2.256"
expect spelled("A ::1") == "Expected an IPv4 address, but found ::1"
expect spelled("AAAA 192.0.2.1") == "Expected an IPv6 address, but found 192.0.2.1"
expect spelled("MX mail") == "Expected a number from 0 to 65535, but found mail"
expect spelled("MX 65536 mail") == "Expected a number from 0 to 65535, but found 65536"
expect spelled("MX 10") == "Expected a name at the end."
expect spelled("CNAME a b") == "There's more than this type takes: b"
expect spelled("CNAME a..b") == "The name a..b has a dot with nothing before it."
expect spelled("TLSA 3 1 1 abc").starts_with("Expected")
expect spelled("SOA a b 4294967296 1 1 1 1").starts_with("Expected a serial")
expect spelled("TXT " + "a".repeat(255)).size == 257
expect spelled("TXT " + "a".repeat(256)).starts_with("A string has 256 bytes.")

expect read_line("SOA a b ( 007 1 1 1 1 )").serial == SerialField { number: 7, start: 10, end: 13 }
expect read_line("MX 1 a.b").target?.is_relative == true
expect read_line("MX 1 a.b.").target?.is_relative == false

test "hexadecimal is read just when it makes whole bytes, and as many as were stated" (
  gaps: List<Bool>,
) {
  digits = "a" + gaps.map(has_gap => if has_gap { " b" } else { "C" }).join("")
  count = gaps.size + 1
  for front in ["SSHFP 1 1", "TLSA 3 1 1", "SMIMEA 3 1 1", "DS 1 13 2", "CDS 1 13 2"] {
    expect spelled("{front} {digits}").starts_with("Expected") == (count % 2 == 1)
  }

  for stated in [0, count / 2, count / 2 + 1, count] {
    expect spelled("TYPE999 \\# {stated} {digits}").starts_with("Expected") == (2 * stated != count)
  }
}
