// Checks the terms of SPF records, and where they lead. Each record is read and counted once, so
// this takes no longer however they include each other.
import graph { Graph }
import ./destinations { Finder }
import ./explain
import ./mail_records { Holding }
import ./names { Name }
import ./problems { Problem }
import ./records { Record }
import ./spf { Term, max_lookups }
import ./zones { Zone }

// Where a term that needs a lookup leads. `nowhere` means that there's no more to say or follow.
type Lead = nowhere | record(Size) | no_record(Name) | alias_loop | unchecked(spf.Unknown)

data Link { written: Text, lead: Lead }

// How many lookups a record needs. The count stops just past the limit, since it can double with
// each record.
type Need = lookups(Int) | endless

fn ignored_message(term: Term) -> Text {
  reason = if term.action is :lookup(:redirect, _) { "the record has" } else { "it comes after" }
  "\"{term.written}\" is never used, since {reason} \"all\"."
}

// Returns none if the term needs no lookup.
fn follow(term: Term, zone: Zone, holdings: Map<Name, Holding>, edit finder: Finder) -> Lead? {
  :lookup(lookup, domain) = term.action else return none
  if lookup is :ptr { return :unchecked(:ptr) }
  name = match domain {
    :current => return :nowhere
    :macro => return :unchecked(:macro)
    :named(named) => named
  }

  match finder.find(zone, name) {
    :unchecked(last, reason) => :unchecked(:name(last, reason))
    _ if lookup is not :include | :redirect => :nowhere
    :alias_loop => :alias_loop
    :missing => :no_record(name)
    :found(owner) => match holdings.get(owner) {
      none => :no_record(name)
      some(:one(record)) => :record(record)
      some(:several(..)) => :nowhere
    }
  }
}

fn Link.need(self, needs: [Need]) -> Need {
  :record(next) = @lead else return :lookups(1)
  if needs[next] is :lookups(count) { :lookups(1 + count) } else { :endless }
}

// Returns what these links need together, and which is at fault if that's too much.
fn add_up(links: [Link], needs: [Need]) -> (Need, Size?) {
  var total = 0, first_over: Size? = none
  for at, link in links {
    :lookups(count) = link.need(needs) else return (:endless, at)
    total += count
    if total > max_lookups { first_over = first_over else at }
  }

  (:lookups(min(total, max_lookups + 1)), first_over)
}

// Flags each record that leads into a loop or needs too many lookups. `links` has each record's.
fn check_needs(zone: Zone, links: [List<Link>]) -> List<Problem> {
  includes = Graph.of(links, (edit edges, own) => {
    for link in own {
      if link.lead is :record(next) { edges.add(next) }
    }
  })

  // In this order, a record leads to one that isn't counted yet only if they're in a loop together.
  var needs = List.filled(links.size, Need.endless), found = List<Problem>()
  for at in includes.strongly_connected_components().order {
    (need, fault) = add_up(links[at], needs)
    needs[at] = need
    term = links[at][fault else continue].written
    message = if need is :endless {
      "\"{term}\" leads into a loop of SPF records."
    } else {
      "This needs more than ten lookups, which is SPF's limit. \"{term}\" takes it over."
    }

    found.push(mail_records.error(zone.listing.records[at], message))
  }

  found
}

fn check_link(zone: Zone, record: Record, link: Link) -> Problem? {
  match link.lead {
    :nowhere | :record(_) => none
    :alias_loop => mail_records.error(record, "\"{link.written}\" leads into an alias loop.")
    :unchecked(unknown) =>
      problems.unchecked(record.line, "{explain.unknown(unknown)} The term is \"{link.written}\".")
    :no_record(name) => {
      message = "\"{link.written}\" needs an SPF record, and {name.text} has none."
      problems.excuse_lack(zone, record.line, message) else mail_records.error(record, message)
    }
  }
}

// `indexes` are those of all the zone's SPF records.
pub fn check(zone: Zone, indexes: [Size]) -> List<Problem> {
  if indexes.is_empty() { return [] }

  records = zone.listing.records
  holdings = mail_records.by_owner(records, indexes)
  var finder = Finder.new(zone), found = List<Problem>()
  var links = List.filled(records.size, List<Link>())
  for at in indexes {
    record = records[at]
    policy = spf.policy_of(record) catch e {
      found.push(mail_records.error(record, e.message))
      continue
    }

    found.append(policy.ignored.map(term => problems.warning(record.line, ignored_message(term))))
    for term in policy.terms {
      lead = follow(term, zone, holdings, edit finder) else continue
      link = Link { written: term.written, lead }
      if check_link(zone, record, link) is some(problem) { found.push(problem) }
      links[at].push(link)
    }
  }

  found + check_needs(zone, links)
}
