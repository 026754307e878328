// A file's records arranged by name, as a name server holds them. A record is known by its index in
// the listing.
import ./name_rules { closest_encloser, exists, first_alias_at, has_record, hides }
import ./names { Name, lies_within }
import ./records { FirstOrigin, Listing, Record }

// All that's at one name. A name exists, with no records, if there's another below it.
pub data Node {
  records: List<Size> = [],
  alias: Size? = none,  // The first CNAME.
  has_address: Bool = false,
  has_name_server: Bool = false,
  has_dname: Bool = false,
}

pub type Zone {
  pub readonly listing: Listing,
  pub readonly first_origin: FirstOrigin,
  // The zone's own name. It's none only if no record can be read and no origin was given.
  pub readonly apex: Name?,
  // An $INCLUDE or a $GENERATE adds records that aren't in the listing.
  pub readonly is_partial: Bool,
  // Only the names inside the zone are here.
  nodes: Map<Name, Node>,
}
  // The index says just what the list of records does.
  claim every name: Name {
    @nodes.has(name) == (@apex is some(apex) and exists(@listing.records, apex, name.text))
  }
  claim every name, node in @nodes { describes(node, @listing.records, name) }
  claim @is_partial == any entry in @listing.unread { entry.mistake is none }

pub spec fn describes(node: Node, records: [Record], name: Name) -> Bool {
  (every at in node.records { at < records.size and records[at].owner == name })
    and (every at, record in records {
      if record.owner == name { node.records.has(at) }
    })
    and (every j in 0..node.records.size {
      every i in 0..j { node.records[i] < node.records[j] }
    })
    and node.alias == first_alias_at(records, name.text)
    and node.has_address
      == (has_record(records, name.text, "A") or has_record(records, name.text, "AAAA"))
    and node.has_name_server == has_record(records, name.text, "NS")
    and node.has_dname == has_record(records, name.text, "DNAME")
}

pub spec fn Zone.is_outside(self, name: Name) -> Bool {
  not (@apex is some(apex) and lies_within(name.text, apex.text))
}

pub spec fn Zone.is_unchecked(self, name: Name) -> Bool {
  @is_outside(name)
    or (@apex is some(apex) and any record in @listing.records { hides(record, apex, name.text) })
}

// The name is handed to other servers by an NS of its own, and by nothing above it.
pub spec fn Zone.is_cut(self, name: Name) -> Bool {
  @apex is some(apex)
    and not @is_outside(name)
    and name != apex
    and has_record(@listing.records, name.text, "NS")
    and every record in @listing.records {
      if hides(record, apex, name.text) { record.owner == name }
    }
}

// The name whose records answer for this one, or none if it's unchecked or doesn't exist.
pub spec fn Zone.source(self, name: Name) -> [u8]? {
  if @is_unchecked(name) { none } else { name_rules.source(@listing.records, try @apex, name.text) }
}

// Why this file can't say what a name holds.
pub type Unchecked =
  | outside
  | delegated(Name)  // to other name servers, from this name down
  | renamed(Name)    // by a DNAME at this name

// Where a name's records are. `found` has the name itself, or the wildcard that stands in for it.
pub type Place = found(Name) | missing | unchecked(Unchecked)

fn find_apex(listing: Listing, first_origin: FirstOrigin) -> Name? {
  if first_origin is :given(name) { return name }
  if listing.soa() is some(soa) { return soa.owner }

  // While the SOA is missing or half typed, the other records can still be checked.
  for directive in listing.directives {
    if directive.setting is :origin(name) { return name }
  }

  if first_origin is :guessed(name) { name } else { listing.records.first()?.owner }
}

fn Node.add(edit self, index: Size, record: Record) {
  @records.push(index)
  match record.kind[..] {
    "CNAME" => @alias = @alias else index
    "A" | "AAAA" => @has_address = true
    "NS" => @has_name_server = true
    "DNAME" => @has_dname = true
    else => {}
  }
}

fn find_nodes(listing: Listing, apex: Name) -> Map<Name, Node> {
  claim every name: Name { result.has(name) == exists(listing.records, apex, name.text) }
  claim every name, node in result { describes(node, listing.records, name) }

  var nodes = Map<Name, Node>()
  nodes[apex] = Node {}
  for index, record in listing.records {
    invariant every known: Name {
      nodes.has(known) == exists(listing.records[..index], apex, known.text)
    }

    invariant every known, node in nodes { describes(node, listing.records[..index], known) }

    if not record.owner.is_within(apex) { continue }
    var name = record.owner
    while not nodes.has(name) {
      // The names from the owner up to just below `name` have been added.
      invariant lies_within(record.owner.text, name.text) and lies_within(name.text, apex.text)
      invariant every known: Name {
        nodes.has(known)
          == (exists(listing.records[..index], apex, known.text)
            or (lies_within(record.owner.text, known.text)
              and not lies_within(name.text, known.text)))
      }

      invariant every known, node in nodes { describes(node, listing.records[..index], known) }

      nodes[name] = Node {}
      name = name.parent() else panic("a name below the apex has a parent")
    }

    nodes[record.owner].add(index, record)
  }

  nodes
}

pub fn Zone.new(text: Str, first_origin: FirstOrigin) -> Zone {
  claim result.listing == records.read(text, first_origin) and result.first_origin == first_origin

  listing = records.read(text, first_origin)
  apex = find_apex(listing, first_origin)
  nodes = if apex is some(name) { find_nodes(listing, name) } else { Map<Name, Node>() }
  is_partial = listing.unread.any(entry => entry.mistake is none)
  Zone { listing, first_origin, apex, is_partial, nodes }
}

pub fn Zone.contains(self, name: Name) -> Bool { @apex is some(apex) and name.is_within(apex) }

pub fn Zone.node(self, name: Name) -> read Node? { @nodes.get(name) }

// Returns the node of a name that `locate` found.
pub fn Zone.found_node(self, name: Name) -> read Node {
  claim describes(result, @listing.records, name)

  @nodes.get(name) else panic("a name that was found has a node")
}

// Finds a name as RFC 1034 does, with the wildcard rules of RFC 4592.
pub fn Zone.locate(self, name: Name) -> Place {
  claim (result is :unchecked(:outside)) == @is_outside(name)
  claim (result is :unchecked(_)) == @is_unchecked(name)
  claim if result is :found(owner) {
    @source(name) == owner.text.bytes
  } else {
    @source(name) is none
  }

  claim (result == :unchecked(:delegated(name))) == @is_cut(name)

  if not @contains(name) { return :unchecked(:outside) }

  spec apex = @apex else name
  spec all_records = @listing.records

  // Going up to the apex, this finds the nearest name that exists and the highest that hides it.
  var nearest: Name? = none, hidden: Place? = none, ancestor = name
  loop {
    decreases ancestor.text.size
    invariant hidden is none or (hidden is some(:unchecked(reason)) and reason is not :outside)
    invariant lies_within(name.text, ancestor.text) and lies_within(ancestor.text, apex.text)

    // `hidden` and `nearest` take account of the names below `ancestor`.
    invariant (hidden is not none) == any record in all_records {
      hides(record, apex, name.text) and not lies_within(ancestor.text, record.owner.text)
    }

    invariant (hidden == some(:unchecked(:delegated(name))))
      == (ancestor != name
        and has_record(all_records, name.text, "NS")
        and every record in all_records {
          if hides(record, apex, name.text) {
            record.owner == name or lies_within(ancestor.text, record.owner.text)
          }
        })

    invariant closest_encloser(all_records, apex, name.text)
      == if nearest is some(found) {
        found.text.bytes
      } else {
        closest_encloser(all_records, apex, ancestor.text)
      }

    invariant if nearest is some(found) { exists(all_records, apex, found.text) }

    if @nodes.get(ancestor) is some(node) {
      if nearest is none { nearest = ancestor }
      if node.has_dname and ancestor != name { hidden = :unchecked(:renamed(ancestor)) }
      if node.has_name_server and ancestor != @apex { hidden = :unchecked(:delegated(ancestor)) }
    }

    if ancestor == @apex { break }
    ancestor = ancestor.parent() else panic("a name below the apex has a parent")
  }

  if hidden is some(place) { return place }
  existing = nearest else panic("the apex has a node")
  if existing == name { return :found(name) }
  wildcard = existing.wildcard()
  if @nodes.has(wildcard) { :found(wildcard) } else { :missing }
}
