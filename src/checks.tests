import ./drawn_zones { DrawnZone }
import ./lookups
import ./names

// The claims are only about calls that return, so this looks for a panic in half-typed zones.
test "a drawn zone can be checked and looked up, with any part of it cut out" (
  drawn: DrawnZone,
  place: u16,
  length: u8,
) {
  text = drawn.text(41)
  front = text.first_bytes(Int(place) % (text.size + 1))
  back = text.last_bytes(max(text.size - front.size - length, 0))
  origin = names.full(drawn_zones.first_origin)
  for first_origin in [records.FirstOrigin.given(origin), :guessed(origin), :unknown] {
    zone = Zone.new(front + back, first_origin)
    expect check(zone).all(problem => problem.line <= (front + back).count("\n"))
    for record in zone.listing.records {
      name = record.content.target?.name else record.owner
      expect lookups.answer(zone, name).rows.size <= zone.listing.records.size
    }
  }
}
