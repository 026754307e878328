// Works out whether an address may send a name's mail, as check_host() does in RFC 7208. Lines
// count from 0.
import addr { Addr }
import ./destinations { Finder }
import ./mail_records { Holding }
import ./names { Name }
import ./records { Record }
import ./spf { Domain, Lookup, Prefixes, Qualifier, Term }
import ./zones { Zone }

pub type Fault =
  | several_records(line: Size, other_line: Size)
  | bad_syntax(line: Size, message: Text)
  | nothing_to_follow(Name)
  | alias_loop(Name)
  | too_many_lookups

// `no_match` is neutral. `no_record` and `one_label` are both the verdict none.
pub type Ending =
  | matched(Qualifier)
  | no_match(line: Size)
  | no_record
  | one_label
  | error(Fault)
  | unchecked(spf.Unknown)

pub data Step { term: Text, line: Size }

// `last` is the term that it ended at, if any. `path` has each include: or redirect= that led
// there, in order.
pub data Outcome { ending: Ending, last: Step? = none, path: List<Step> = [] }

// What a name says about the sender. `stop` ends the whole trial.
type Finding = yes | no | stop(Ending)

type Trial { sender: Addr, finder: Finder, lookups_left: Size = spf.max_lookups }

// Whether the term matches is up to something that this file doesn't hold.
spec fn looks_outside(zone: Zone, term: Term) -> Bool {
  term.action is :lookup(lookup, domain)
    and (lookup is :ptr or domain is :macro or (domain is :named(name) and zone.is_unchecked(name)))
}

fn spf_records_at(zone: Zone, owner: Name) -> Holding? {
  records = zone.listing.records
  indexes =
    zone.found_node(owner).records.filter(at => mail_records.kind_of_record(records[at]) == :spf)
  mail_records.by_owner(records, indexes).get(owner)
}

fn is_near(record: Record, sender: Addr, prefixes: Prefixes) -> Bool {
  (kind, bits) = if sender is :v4(_) { ("A", prefixes.ipv4) } else { ("AAAA", prefixes.ipv6) }
  if record.kind != kind { return false }
  address = addr.parse(record.content.fields[0]) else panic("an address record has an address")
  addr.Net.new(address, bits) is some(network) and network.contains_exact(sender)
}

// Looks for a record at any of these hosts. One that's found settles it, whatever the others hold.
// An unchecked host comes before a loop, since it might have had the record.
fn Trial.search(edit self, zone: Zone, hosts: [Name], is_wanted: fn(Record) -> Bool) -> Finding {
  // An unchecked host is never taken to lack the record, or to have it.
  claim if any host in hosts { zone.is_unchecked(host) } { result is :yes | :stop(:unchecked(_)) }
  claim if result is :yes {
    any host in hosts { not zone.is_unchecked(host) }
  }

  var finding = Finding.no, searched = Set<Name>()
  for host in hosts {
    match @finder.find(zone, host) {
      :found(owner) => {
        if not searched.add(owner) { continue }
        if zone.found_node(owner).records.any(at => is_wanted(zone.listing.records[at])) {
          return :yes
        }
      }
      :missing => {}
      :alias_loop => if finding is :no { finding = :stop(:error(:alias_loop(host))) }
      :unchecked(name, reason) => if finding is not :stop(:unchecked(_)) {
        finding = :stop(:unchecked(:name(name, reason)))
      }
    }
  }

  finding
}

fn Trial.search_addresses(edit self, zone: Zone, hosts: [Name], prefixes: Prefixes) -> Finding {
  sender = @sender
  @search(zone, hosts, record => is_near(record, sender, prefixes))
}

fn Trial.search_mail_servers(edit self, zone: Zone, name: Name, prefixes: Prefixes) -> Finding {
  owner = match @finder.find(zone, name) {
    :found(found) => found
    :missing => return :no
    :alias_loop => return :stop(:error(:alias_loop(name)))
    :unchecked(last, reason) => return :stop(:unchecked(:name(last, reason)))
  }

  servers = zone.found_node(owner).records.filter_map(at => {
    record = zone.listing.records[at]
    if record.kind == "MX" { record.host() } else { none }
  })

  @search_addresses(zone, servers, prefixes)
}

// Takes the outcome for `name` back to the include: or redirect= that led there. Returns none if
// the next term should be tried.
fn hand_back(take outcome: Outcome, name: Name, term: Term, line: Size) -> Outcome? {
  // What's unchecked further on never turns into a verdict here.
  claim if (old outcome).ending is :unchecked(_) { result?.ending == (old outcome).ending }

  step = Step { term: term.written, line }
  match outcome.ending {
    :no_record | :one_label => return Outcome {
      ending: :error(:nothing_to_follow(name)),
      last: step,
    }
    :error(_) | :unchecked(_) => if outcome.last is none {
      return Outcome { ..outcome, last: step }
    }
    _ if term.action is :lookup(:redirect, _) => {}
    :matched(:pass) => outcome.ending = :matched(term.qualifier)
    :matched(_) | :no_match(_) => return none
  }

  outcome.path.insert(0, step)
  outcome
}

fn conclude(term: Term, line: Size, finding: Finding) -> Outcome? {
  ending: Ending = match finding {
    :yes => :matched(term.qualifier)
    :no => return none
    :stop(early) => early
  }

  Outcome { ending, last: Step { term: term.written, line } }
}

// Tries a term of the record for `current`. Returns none if the next term should be tried.
fn Trial.try_term(edit self, zone: Zone, current: Name, term: Term, line: Size) -> Outcome? {
  claim if looks_outside(zone, term) {
    result is some(outcome)
      and if old @lookups_left == 0 {
        outcome.ending is :error(:too_many_lookups)
      } else {
        outcome.ending is :unchecked(_)
      }
  }

  claim @lookups_left <= old @lookups_left
  decreases (@lookups_left, 0)

  :lookup(lookup, domain) = term.action else {
    if term.action is :network(network) and not network.contains_exact(@sender) { return none }
    return conclude(term, line, :yes)
  }

  if @lookups_left == 0 {
    return conclude(term, line, :stop(:error(:too_many_lookups)))
  }

  @lookups_left -= 1
  name = match domain {
    :current => current
    :named(named) => named
    :macro => return conclude(term, line, :stop(:unchecked(:macro)))
  }

  finding: Finding = match lookup {
    :include | :redirect => return hand_back(@check_host(zone, name), name, term, line)
    :a(prefixes) => @search_addresses(zone, [name], prefixes)
    :mx(prefixes) => @search_mail_servers(zone, name, prefixes)
    :exists => @search(zone, [name], record => record.kind == "A")  // Even for an IPv6 sender.
    :ptr => :stop(:unchecked(:ptr))
  }

  conclude(term, line, finding)
}

fn Trial.check_host(edit self, zone: Zone, name: Name) -> Outcome {
  claim if zone.is_unchecked(name) { result.ending is :unchecked(_) }
  claim @lookups_left <= old @lookups_left
  decreases (@lookups_left, 1)

  holding = match @finder.find(zone, name) {
    :unchecked(last, reason) => return Outcome { ending: :unchecked(:name(last, reason)) }
    _ if name.text.count(".") == 1 => return Outcome { ending: :one_label }  // Section 4.3
    :found(owner) => spf_records_at(zone, owner)
    :missing => none
    :alias_loop => return Outcome { ending: :error(:alias_loop(name)) }
  }

  records = zone.listing.records
  record = match holding {
    none => return Outcome { ending: :no_record }
    some(:one(at)) => records[at]
    some(:several(first, second)) => return Outcome {
      ending: :error(:several_records(records[first].line, records[second].line)),
    }
  }

  policy = spf.policy_of(record) catch e {
    return Outcome { ending: :error(:bad_syntax(record.line, e.message)) }
  }

  for term in policy.terms {
    if @try_term(zone, name, term, record.line) is some(outcome) { return outcome }
  }

  Outcome { ending: :no_match(record.line) }
}

pub fn try_sender(zone: Zone, name: Name, sender: Addr) -> Outcome {
  claim terminates
  claim if zone.is_unchecked(name) { result.ending is :unchecked(_) }

  var trial = Trial { sender: sender.unmapped(), finder: Finder.new(zone) }
  trial.check_host(zone, name)
}

pub fn Ending.verdict(self) -> Str {
  match self {
    :matched(qualifier) => qualifier.verdict
    :no_match(_) => "neutral"
    :no_record | :one_label => "none"
    :error(_) => "error"
    :unchecked(_) => "unchecked"
  }
}
