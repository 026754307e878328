// The claims about what's outside the zone take its name as given.
test "the zone's name is the one given, or else the SOA's, $ORIGIN, a guess or the first record's" {
  (first, origin, soa) = ("first. 1 TXT t\n", "$ORIGIN origin.\n", "soa. SOA . . 1 1 1 1 1")
  (given, guess) = (names.full("given"), names.full("guess"))
  expect Zone.new(first + origin + soa, :given(given)).apex == given
  expect Zone.new(first + origin + soa, :guessed(guess)).apex == names.full("soa")
  expect Zone.new(first + origin + "$ORIGIN sub", :guessed(guess)).apex == names.full("origin")
  expect Zone.new(first, :guessed(guess)).apex == guess
  expect Zone.new(first, :unknown).apex == names.full("first")
  expect Zone.new("", :unknown).apex is none
}
