// A file's records arranged by name, as a name server holds them. A record is known by its index in
// the listing.
import ./names { Name }
import ./records { FirstOrigin, Listing, Record }

// All that's at one name. A name exists, with no records, if there's another below it.
pub data Node {
  records: List<Size> = [],
  alias: Size? = none,  // The first CNAME.
  has_address: Bool = false,
  has_name_server: Bool = false,
  has_dname: Bool = false,
}

pub type Zone {
  pub readonly listing: Listing,
  // The zone's own name. It's none only if no record can be read and no origin was given.
  pub readonly apex: Name?,
  // Only the names inside the zone are here.
  nodes: Map<Name, Node>,
}

// Why this file can't say what a name holds.
pub type Unchecked =
  | outside
  | delegated(Name)  // to other name servers, from this name down
  | renamed(Name)    // by a DNAME at this name

// Where a name's records are. `found` has the name itself, or the wildcard that stands in for it.
pub type Place = found(Name) | missing | unchecked(Unchecked)

fn find_apex(listing: Listing, first_origin: FirstOrigin) -> Name? {
  if first_origin is :given(name) { return name }
  if listing.records.first_where(record => record.kind == "SOA") is some(soa) { return soa.owner }

  // While the SOA is missing or half typed, the other records can still be checked.
  for directive in listing.directives {
    if directive.setting is :origin(name) { return name }
  }

  if first_origin is :guessed(name) { name } else { listing.records.first()?.owner }
}

fn Node.add(edit self, index: Size, record: Record) {
  @records.push(index)
  match record.kind[..] {
    "CNAME" => @alias = @alias else index
    "A" | "AAAA" => @has_address = true
    "NS" => @has_name_server = true
    "DNAME" => @has_dname = true
    else => {}
  }
}

fn find_nodes(listing: Listing, apex: Name) -> Map<Name, Node> {
  var nodes = Map<Name, Node>()
  nodes[apex] = Node {}
  for index, record in listing.records {
    if not record.owner.is_within(apex) { continue }
    var name = record.owner
    while not nodes.has(name) {
      nodes[name] = Node {}
      name = name.parent() else panic("a name below the apex has a parent")
    }

    nodes[record.owner].add(index, record)
  }

  nodes
}

pub fn Zone.new(text: Str, first_origin: FirstOrigin) -> Zone {
  listing = records.read(text, first_origin)
  apex = find_apex(listing, first_origin)
  nodes = if apex is some(name) { find_nodes(listing, name) } else { Map<Name, Node>() }
  Zone { listing, apex, nodes }
}

pub fn Zone.contains(self, name: Name) -> Bool { @apex is some(apex) and name.is_within(apex) }

pub fn Zone.node(self, name: Name) -> read Node? { @nodes.get(name) }

// Returns the node of a name that `locate` found.
pub fn Zone.found_node(self, name: Name) -> read Node {
  @nodes.get(name) else panic("a name that was found has a node")
}

// Finds a name as RFC 1034 does, with the wildcard rules of RFC 4592.
pub fn Zone.locate(self, name: Name) -> Place {
  claim (result is :unchecked(:outside)) == not @contains(name)

  if not @contains(name) { return :unchecked(:outside) }

  // Going up to the apex, this finds the nearest name that exists and the highest that hides it.
  var nearest: Name? = none, hidden: Place? = none, ancestor = name
  loop {
    decreases ancestor.text.size
    invariant hidden is not some(:unchecked(:outside))

    if @nodes.get(ancestor) is some(node) {
      if nearest is none { nearest = ancestor }
      if node.has_dname and ancestor != name { hidden = :unchecked(:renamed(ancestor)) }
      if node.has_name_server and ancestor != @apex { hidden = :unchecked(:delegated(ancestor)) }
    }

    if ancestor == @apex { break }
    ancestor = ancestor.parent() else panic("a name below the apex has a parent")
  }

  if hidden is some(place) { return place }
  existing = nearest else panic("the apex has a node")
  if existing == name { return :found(name) }
  wildcard = existing.wildcard()
  if @nodes.has(wildcard) { :found(wildcard) } else { :missing }
}
