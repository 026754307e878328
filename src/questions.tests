fn ask(typed: Str) -> Question {
  text = "$TTL 1\n_sip._tcp SRV 0 0 1 www\nwww A 192.0.2.1"
  read(Zone.new(text, :given(names.full("example"))), typed)
}

test "a typed name needs no final dot" {
  expect ask(each("www", "www.example", " WWW.example. ")).name.text == "www.example."
  expect ask(each("@", "example")).name.text == "example."
  expect ask("_sip._tcp").name.text == "_sip._tcp.example."
  expect ask("www.google.com").name.text == "www.google.com."
}

test "a question is about records or a sender, and never both" {
  expect ask(each("www", "www any")).topic == :records(none)
  expect ask("www mx").topic == :records("MX")
  expect ask("www from 192.0.2.9").topic is :sender(sender) and "{sender}" == "192.0.2.9"
  expect ask("www MX from 192.0.2.9") fails BadQuestion { .. }
}

expect ask(each("", "a b c", "a..b", "www BOGUS")) fails BadQuestion { .. }
