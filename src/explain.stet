// Says in words what a line means, and where its hidden parts came from.
import ./lifetimes
import ./names { Name }
import ./records { Directive, Record }
import ./spf
import ./zones { Unchecked }

fn owner_source(record: Record) -> Text {
  match record.owner_source {
    :written => "The name is written in full."
    :relative_to(origin) => "The name is relative to {origin.text}"
    :inherited(line) => "The name is inherited from line {line + 1}."
  }
}

fn lifetime_source(record: Record) -> Text {
  source = match record.lifetime_source {
    :written => "is its own"
    :directive(line) => "is from $TTL on line {line + 1}"
    :earlier_record(line) => "is inherited from line {line + 1}"
    :soa_minimum(line) => "is the SOA's minimum on line {line + 1}"
  }

  "The lifetime, {lifetimes.format(record.lifetime)}, {source}."
}

pub fn sources(record: Record) -> Text {
  text = "{owner_source(record)} {lifetime_source(record)}"
  if record.content.target is some(target) and target.is_relative and target.written != "@" {
    return "{text} The target, {target.written}, has no final dot, so the origin is added."
  }

  text
}

pub fn directive(line: Directive) -> Text {
  match line.setting {
    :origin(origin) => "From here on, a name with no final dot is relative to {origin.text}"
    :lifetime(lifetime) =>
      "From here on, a record with no lifetime of its own lives for {lifetimes.format(lifetime)}."
  }
}

pub fn unchecked(name: Name, reason: Unchecked) -> Text {
  match reason {
    :outside => "Unchecked: {name.text} is outside the zone."
    :delegated(cut) => "Unchecked: {name.text} is left to the name servers of {cut.text}"
    :renamed(owner) => "Unchecked: {name.text} is renamed by the DNAME at {owner.text}"
  }
}

pub fn unknown(cause: spf.Unknown) -> Text {
  match cause {
    :ptr => "Unchecked: ptr depends on the sender's reverse DNS."
    :macro => "Unchecked: this editor doesn't expand a macro."
    :name(name, reason) => unchecked(name, reason)
  }
}
