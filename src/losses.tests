fn lost(before: Str, after: Str) -> Text {
  origin = records.guess_origin("x.com.zone")
  describe(find(records.read("$TTL 1\n{before}", origin), records.read("$TTL 1\n{after}", origin)))
}

test lost {
  "@ MX 1 a\n MX 2 b", "X.com. 5 MX 0 ."                => ""
  "@ MX 1 a\n MX 2 b", "@ MX a"                         => "x.com. loses its last MX."
  "a MX 1 a", "* MX 1 a\na CNAME b"                     => "a.x.com. loses its last MX."
  "@ TXT v=spf1", `@ TXT "V=SPF1 " -all`                => ""
  "@ TXT v=spf1", "@ TXT v=spf1 -all\n SPF v=spf1"      => "x.com. loses its SPF record."
  `@ TXT \# 7 06763d73706631`, ""                       => "x.com. loses its SPF record."
  "_dmarc TXT v=DMARC1", "_dmarc TXT v=spf1"            => "_dmarc.x.com. loses its DMARC record."
  "a TXT v=DKIM1\n TXT other\n A 192.0.2.1", "b MX 1 a" => ""
}

test "three losses are listed, and the rest are counted" {
  three = "a MX 1 a\n TXT v=spf1\n TXT v=DMARC1"
  expect lost(three, "").lines().size == 3
  expect lost("{three}\nb MX 1 a\n MX 2 b", "") == "{lost(three, "")}\nAnd 1 more loss."
}
