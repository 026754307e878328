// Finds where names lead once their aliases are followed. It ends where `lookups.answer` does, but
// follows each alias only once, however many names lead through it.
import ./names { Name }
import ./zones { Unchecked, Zone }

// `found` has the name whose records answer, which may be a wildcard.
pub type Destination = found(Name) | missing | alias_loop | unchecked(Name, Unchecked)

// `known` has, for each record, where it leads if it's an alias that has been followed.
pub type Finder { known: List<Destination?> }

pub fn Finder.new(zone: Zone) -> Finder {
  Finder { known: List.filled(zone.listing.records.size, none) }
}

// `zone` has to be the one that this was made for.
pub fn Finder.find(edit self, zone: Zone, start: Name) -> Destination {
  claim terminates
  claim if zone.is_unchecked(start) { result is :unchecked(name, _) and name == start }

  var name = start, followed = List<Size>(), destination = Destination.missing
  loop {
    decreases @known.count(known => known is none)
    invariant name == start or not zone.is_unchecked(start)

    destination = match zone.locate(name) {
      :found(owner) => :found(owner)
      :missing => :missing
      :unchecked(reason) => :unchecked(name, reason)
    }

    :found(owner) = destination else break
    alias = zone.found_node(owner).alias else break
    if @known[alias] is some(known) {
      destination = known
      break
    }

    // This stands only if the chain comes back here.
    @known[alias] = :alias_loop
    followed.push(alias)
    name = zone.listing.records[alias].content.target?.name else panic("a CNAME has a target")
  }

  for alias in followed { @known[alias] = destination }
  destination
}
