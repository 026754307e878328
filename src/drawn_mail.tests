// Mail setups for tests to generate, and a slow model of RFC 7208 that works on their plain values.
// None of the editor's code is used. The model can also see the name that's outside the zone, as a
// receiver would.

// `pooled` has its records from a wildcard.
pub table Host | name: Str            | owner: Str {
  a            | "a.example.com"      | "a"
  b            | "B.example.com."     | "b"
  c            | "c.example.com"      | "c"
  pooled       | "x.pool.example.com" | "*.pool"
  outside      | "example.net"        | "example.net."
}

pub table Machine | kind: Str | address: Str  | term: Str {
  one             | "A"       | "192.0.2.1"   | "ip4:192.0.2.1"
  two             | "A"       | "192.0.2.2"   | "ip4:192.0.2.3/31"
  six             | "AAAA"    | "2001:db8::1" | "ip6:2001:db8::/32"
}

pub table Sign | text: Str | verdict: Str {
  absent       | ""        | "pass"
  plus         | "+"       | "pass"
  minus        | "-"       | "fail"
  tilde        | "~"       | "softfail"
  query        | "?"       | "neutral"
}

pub type Mechanism = include(Host) | mx(Host?) | a(Host?) | ip(Machine) | exists(Host) | all

pub type Terms = List<(Sign, Mechanism)> where it.size <= 5
pub type Servers = List<Host> where it.size <= 3
pub type Machines = List<Machine> where it.size <= 2

// Most of these give a name one sound SPF record, so that trials go deep.
pub type Setup = plain | again | often | repeated | two_records | broken | no_record | alias(Host)

pub data Site { setup: Setup, terms: Terms, redirect: Host?, servers: Servers, machines: Machines }

pub data World { sites: [Site; 5] }

fn Mechanism.written(self) -> Text {
  match self {
    :include(host) => "include:{host.name}"
    :mx(host) => if host is some(named) { "mx:{named.name}" } else { "mx" }
    :a(host) => if host is some(named) { "a:{named.name}" } else { "A" }
    :ip(machine) => machine.term
    :exists(host) => "exists:{host.name}"
    :all => "all"
  }
}

fn Site.lines(self) -> List<Text> {
  terms = @terms.map(((sign, mechanism)) => " {sign.text}{mechanism.written()}").join("")
  redirect = if @redirect is some(host) { " redirect={host.name}" } else { "" }
  record = "TXT \"v=spf1{redirect}{terms}\""
  lines: List<Text> = match @setup {
    :alias(host) => return ["CNAME {host.name.trim_suffix(".")}."]
    :plain | :again | :often => [record]
    :repeated => [record, record]
    :two_records => [record, "{record} \" \""]
    :broken => ["{record} \" oops\""]
    :no_record => []
  }

  lines
    + @servers.map(host => "MX 1 {host.name.trim_suffix(".")}.")
    + @machines.map(machine => "{machine.kind} {machine.address}")
}

// The file has records for the outside name too, which mustn't be believed.
pub fn World.text(self) -> Text {
  Host.all.flat_map(host => @sites[Int(host)].lines().map(line => "{host.owner} {line}\n")).join("")
}

pub data Halt { verdict: Text }

// `outside` is what the outside name really holds, if that's known.
fn World.site(self, start: Host, outside: Site?) -> Site {
  var host = start
  for _ in 0..=Host.all.size {
    site = if host is :outside {
      outside else fail Halt { verdict: "unchecked" }
    } else {
      @sites[Int(host)]
    }

    :alias(next) = site.setup else return site
    host = next
  }

  fail Halt { verdict: "error" }
}

data Receiver { world: World, outside: Site?, sender: Machine, lookups: Int = 0 }

fn Receiver.look_up(edit self, host: Host) -> Site {
  @lookups += 1
  if @lookups == 11 { fail Halt { verdict: "error" } }
  @world.site(host, @outside)
}

fn Receiver.is_server(self, servers: [Host]) -> Bool {
  found =
    servers.map(host => "{@world.site(host, @outside).machines.has(@sender)}" catch e { e.verdict })
  if found.has("true") { return true }
  for verdict in ["unchecked", "error"] {
    if found.has(verdict) { fail Halt { verdict } }
  }

  false
}

fn Receiver.descend(edit self, host: Host) -> Text {
  verdict = @check(@look_up(host), host)
  if verdict == "none" { fail Halt { verdict: "error" } }
  verdict
}

fn Receiver.check(edit self, site: Site, current: Host) -> Text {
  if site.setup is :no_record { return "none" }
  if site.setup is :two_records | :broken { fail Halt { verdict: "error" } }
  for (sign, mechanism) in site.terms {
    is_match = match mechanism {
      :include(host) => @descend(host) == "pass"
      :mx(host) => @is_server(@look_up(host else current).servers)
      :a(host) => @look_up(host else current).machines.has(@sender)
      :ip(machine) => machine == @sender
      :exists(host) => @look_up(host).machines.any(machine => machine.kind == "A")
      :all => true
    }

    if is_match { return sign.verdict }
  }

  if site.redirect is some(host) { @descend(host) } else { "neutral" }
}

pub fn World.verdict(self, host: Host, sender: Machine, outside: Site?) -> Text {
  var receiver = Receiver { world: self, outside, sender }
  receiver.check(@site(host, outside), host) catch e { e.verdict }
}

// Counts a sound record's lookups by following every path. Returns none if one has no end.
pub fn World.count_lookups(self, site: Site, depth: Int = 0) -> Int? {
  if site.setup is :no_record | :two_records | :broken { return 0 }
  if depth > Host.all.size { return none }

  var count = 0
  for (_, mechanism) in site.terms {
    match mechanism {
      :all => return count
      :ip(_) => {}
      :include(host) => count += 1 + try @count_lookups_at(host, depth + 1)
      :mx(_) | :a(_) | :exists(_) => count += 1
    }
  }

  if site.redirect is some(host) { count += 1 + try @count_lookups_at(host, depth + 1) }
  count
}

fn World.count_lookups_at(self, host: Host, depth: Int) -> Int? {
  @count_lookups(@site(host, none) catch _ { return 0 }, depth)
}
