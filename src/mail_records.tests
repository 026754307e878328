fn text_in(written: Str) -> Text? { text_of(records.read(". 1 {written}", :unknown).records[0]) }

test text_in {
  `TXT "a b" c "" "d"`       => "a bcd"
  `TXT " " " " "a"`          => "  a"
  `TXT "\" \"" \\ \059 “`    => `" "\;“`
  `TYPE16 \# 6 026162000163` => "abc"
  `TXT \# 2 0261`            => none
  `SPF "v=spf1 -all"`        => none
}

test kind_of {
  "v=spf1"           => :spf
  "V=SPF1 -all"      => :spf
  "v=spf10 -all"     => none
  "v=spf1\t-all"     => none
  " v=spf1 -all"     => none
  "v=dmarc1; p=none" => :dmarc
  "V=DKIM1"          => :dkim
  "k=rsa; v=DKIM1"   => none
  ""                 => none
}
