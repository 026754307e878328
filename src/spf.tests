const sound_terms = `
  all +ALL -all ~all ?all a mx ptr A/0 a/32 mx//128 mx/24//0 a:example.com. mx:x.example.com/8//64
  ip4:192.0.2.1 ip4:192.0.2.77/24 ip4:0.0.0.0/0 ip6:2001:DB8::/32 ip6:::ffff:192.0.2.1 ip6:::/0
  include:_spf.example.com ptr:example.com exists:a.b a:a/b:c=d.example.com a:a.1-2 a:a.x1 a:a\.b
  exists:%{i} exists:%{IR}.%{v}._spf.%{d2} exists:%{l10r+-}.a.b. a:%{d}/24 a:%% a:a%_b%-.com
  redirect=example.com REDIRECT=%{d} exp=%{i}.example.com other= a=b x-1_.y=%{t}=:/
  `

const broken_terms = `
  ipv4:192.0.2.9 al all: all/8 all.x - --all +-all v=spf1% mx, -redirect=a.b 1x=y =y a:b=c
  ip4 ip4: ip4192.0.2.1 ip4:192.0.2 ip4:192.0.2.256 ip4:192.0.2.01 ip4:::1 ip4:192.0.2.1:25
  ip4:192.0.2.1/33 ip4:192.0.2.1/032 ip4:192.0.2.1/ ip4:192.0.2.1//32 ip4:192.0.2.1/+8
  ip6:192.0.2.1 ip6::1 ip6:::1/129 ip6:::1//64 ip6:fe80::1%eth0 ip4:::ffff:192.0.2.1
  a: a/ a// a/33 a//129 a/24/64 a//64/24 a///8 a/99999999999999999999 a:mail a:mail. mx:/24 a/b.com
  a:192.0.2.1 a:a.-b a:a.b- a:a._b a:a.b.. a:a..com a:.com ptr: ptr/8 ptr:a.b/8
  include include: include:_spf include:a.b/24 include=%x exists redirect= redirect:a.b exp= exp=-all
  exists:%{x} exists:%{c} exists:%{i0} exists:%{ir2} exists:%{i exists:%{} exists:%i.a.b exists:a.b%
  exists:%{d}. exists:%{d}com exp=%{r}.a.b –all a:café.com
  `

test "each term that RFC 7208 allows is read" {
  for term in sound_terms.words() { expect read("v=spf1  {term} ") succeeds }
}

test "any other term is quoted as a mistake, even after all" {
  for term in broken_terms.words().list() + ["a\tmx", "mx\u{a0}", "a:{"x".repeat(64)}.com"] {
    message = "{read("v=spf1 -all {term}").terms.size}" catch e { e.message }
    expect message.starts_with("The SPF term \"{term}\" ")
  }
}

expect read(each("v=spf1 redirect=a.b Redirect=a.b", "v=spf1 exp=a.b exp=a.b")) fails Mistake { .. }
expect read(each("v=spf1", "v=spf1 exp=a.b x=1 x=2")) == Policy { terms: [], ignored: [] }

fn order(terms: Str) -> Text {
  policy = read("v=spf1 {terms}")
  [policy.terms, policy.ignored]
    .map(some_terms => some_terms.map(term => term.written).join(" "))
    .join("|")
}

test order {
  "redirect=a.b mx a"          => "mx a redirect=a.b|"
  "redirect=a.b mx ?all a all" => "mx ?all|a all redirect=a.b"
}

test "a term keeps its qualifier, its name and both prefix lengths" {
  action = Action.lookup(:mx(Prefixes { ipv4: 8, ipv6: 64 }), :named(names.full(`a\\.b`)))
  expect read(`v=spf1 ~MX:A\.b./8//64`).terms
    == [Term { written: `~MX:A\.b./8//64`, qualifier: :soft_fail, action }]
}

test "any text is read or refused, with no panic" (start: u8, rest: Text) {
  terms = sound_terms.words().list()
  text = "v=spf1 {terms[Int(start) % terms.size]}{rest}"
  expect (read(text).terms.size catch _ { 0 }) <= text.count(" ")
}
