import ./lookups

table Spot  | written: Str {
  a         | "a"
  b         | "b"
  c         | "c"
  wildcard  | "*"
  below     | "x.a"
  delegated | "sub"
  outside   | "a.net."
}

test "each name leads where a lookup does, whatever was found before it" (
  aliases: List<(Spot, Spot)>,
  asked: List<Spot>,
) {
  lines = aliases.map(((from, to)) => "{from.written} CNAME {to.written}\n").join("")
  apex = names.full("x.com")
  zone = Zone.new("$TTL 1\nsub NS a\nc TXT t\n{lines}", :given(apex))
  var finder = Finder.new(zone)
  for spot in asked {
    name = names.resolve(spot.written, apex)
    answer = lookups.answer(zone, name)
    expect match finder.find(zone, name) {
      :found(owner) =>
        answer.ending is :answered | :no_records and zone.locate(answer.last_name) == :found(owner)
      :missing => answer.ending is :no_such_name
      :alias_loop => answer.ending is :alias_loop
      :unchecked(last, reason) => answer.ending == :unchecked(reason) and answer.last_name == last
    }
  }
}
