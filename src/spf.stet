// Reads the terms of an SPF record, by the grammar in RFC 7208, section 12.
import addr
import ./mail_records
import ./names { Name }
import ./record_data { Mistake }
import ./records { Record }
import ./zones { Unchecked }

pub const max_lookups = 10  // Section 4.6.4

pub table Qualifier | sign: Str | verdict: Str {
  pass              | "+"       | "pass"
  hard_fail         | "-"       | "fail"
  soft_fail         | "~"       | "softfail"
  neutral           | "?"       | "neutral"
}

// How many of an address's first bits a sender has to share.
pub data Prefixes { ipv4: Int, ipv6: Int } where 0 <= ipv4 <= 32, 0 <= ipv6 <= 128

pub type Lookup = include | redirect | a(Prefixes) | mx(Prefixes) | exists | ptr

// `current` is the name whose record was asked for, before any alias or wildcard.
pub type Domain = current | named(Name) | macro

pub type Action = all | network(addr.Net) | lookup(Lookup, Domain)

pub data Term { written: Text, qualifier: Qualifier, action: Action }

// `terms` are in the order that they're tried, so a redirect= is last. `ignored` has those that an
// `all` cuts off. No other modifier has a say in a verdict, so neither list has one.
pub data Policy { terms: List<Term>, ignored: List<Term> }

// Why a zone file can't say whether a term matches.
pub type Unknown = ptr | macro | name(Name, Unchecked)

const digits = ascii_set("0123456789")
const delimiters = ascii_set(".-+,/_=")
const label_bytes = ascii_set_where(c => c is 'a'..='z' | '0'..='9' | '-')
const modifier_bytes = ascii_set_where(c => c is 'a'..='z' | '0'..='9' | '-' | '_' | '.')

// The letters c, r and t can't be used in a name (section 7.2).
const name_macros = ascii_set("slodiphv")
const all_macros = ascii_set("slodiphvcrt")

// `reason` follows the term in a sentence. The functions that fail with this take lower case.
data BadTerm { reason: Text }

// `text` is what follows a percent sign. Returns what follows the macro, if it's a proper one.
fn after_macro(text: Str, letters: AsciiSet) -> Str? {
  if text.get(0) is some('%' | '_' | '-') { return text[1..] }
  (inside, rest) = (try text.strip_prefix(`{`)).cut('}')
  if not letters.has(try inside.get(0)) { return none }

  count_end = inside.bytes.skip(1, digits)
  is_zero = count_end > 1 and inside.bytes.skip(1, "0") == count_end
  if is_zero or not inside[count_end..].trim_prefix("r").trim_chars(delimiters).is_empty() {
    return none
  }

  rest
}

// Returns what follows the last macro, or all the text if it has none.
fn after_macros(text: Str, letters: AsciiSet) -> Str {
  var rest = text
  while rest.cut('%').1 is some(macro) {
    rest = after_macro(macro, letters) else fail BadTerm { reason: "has a bad macro" }
  }

  rest
}

fn ends_in_top_label(text: Str) -> Bool {
  label = text.trim_suffix(".").cut_last('.').1 else return false
  label.trim_chars(label_bytes).is_empty()
    and not label.trim_chars(digits).is_empty()
    and label.trim_chars("-") == label
}

fn read_domain(text: Str) -> Domain {
  (ending, has_macro) = (after_macros(text, name_macros), text.has('%'))
  if not ends_in_top_label(ending) and not (has_macro and ending.is_empty()) {
    fail BadTerm { reason: "needs a full domain name" }
  }

  if has_macro { return :macro }

  // A backslash is an ordinary character here.
  :named(names.full(text.replace(`\`, `\\`)) catch e { fail BadTerm { reason: e.message } })
}

fn read_needed_domain(argument: Str) -> Domain { read_domain(argument.strip_prefix(":") else "") }

fn read_optional_domain(argument: Str) -> Domain {
  if argument.is_empty() { :current } else { read_needed_domain(argument) }
}

// Takes a prefix length, such as /24, off the end of the text. If there's none, it's `max_bits`.
fn take_prefix(edit text: Str, slashes: Str, max_bits: Int) -> Int {
  (front, some(number)) = text.cut_last_text(slashes) else return max_bits
  bits = number.parse_digits(10) else return max_bits
  if bits > max_bits or number != "{bits}" {
    fail BadTerm { reason: "needs a prefix length from 0 to {max_bits}, with no leading zero" }
  }

  text = front
  bits
}

fn read_hosts(argument: Str, lookup: fn(Prefixes) -> Lookup) -> Action {
  var rest = argument
  ipv6 = take_prefix(edit rest, "//", 128)
  ipv4 = take_prefix(edit rest, "/", 32)
  :lookup(lookup(Prefixes { ipv4, ipv6 }), read_optional_domain(rest))
}

fn read_network(argument: Str, family: Str, max_bits: Int) -> Action {
  var rest = argument.strip_prefix(":") else ""
  bits = take_prefix(edit rest, "/", max_bits)
  if addr.parse(rest) is some(address)
      and 8 * address.bytes().size == max_bits
      and addr.Net.new(address, bits) is some(network) {
    return :network(network)
  }

  fail BadTerm { reason: "needs one {family} address" }
}

// Splits the name of a mechanism or a modifier from what follows it.
fn cut_name(text: Str) -> (Str, Str) {
  end = text.bytes.skip(0, modifier_bytes)
  (text[..end], text[end..])
}

fn read_mechanism(text: Str) -> Action {
  (name, argument) = cut_name(text)
  match name {
    "all" if argument.is_empty() => :all
    "ip4" => read_network(argument, "IPv4", 32)
    "ip6" => read_network(argument, "IPv6", 128)
    "a" => read_hosts(argument, prefixes => :a(prefixes))
    "mx" => read_hosts(argument, prefixes => :mx(prefixes))
    "include" => :lookup(:include, read_needed_domain(argument))
    "exists" => :lookup(:exists, read_needed_domain(argument))
    "ptr" => :lookup(:ptr, read_optional_domain(argument))
    else => fail BadTerm { reason: "isn't one that SPF has" }
  }
}

// The terms that have been read so far.
type Reader { mechanisms: List<Term> = [], redirect: Term? = none, has_explanation: Bool = false }

fn Reader.add_modifier(edit self, written: Str, name: Str, value: Str) {
  match name {
    "redirect" if @redirect is none => @redirect = Term {
      written,
      qualifier: :pass,
      action: :lookup(:redirect, read_domain(value)),
    }
    "exp" if not @has_explanation => {
      _ = read_domain(value)
      @has_explanation = true
    }
    "redirect" | "exp" => fail BadTerm {
      reason: "is a second {name}=, and a record can have only one",
    }
    else => _ = after_macros(value, all_macros)
  }
}

fn Reader.add(edit self, written: Str) {
  if written.bytes.any(byte => byte is not '!'..='~') {
    fail BadTerm { reason: names.NameError.bad_character.message }
  }

  text = written.lower_ascii()
  (name, rest) = cut_name(text)
  if name.get(0) is some('a'..='z') and rest.strip_prefix("=") is some(value) {
    @add_modifier(written, name, value)
    return
  }

  qualifier = Qualifier.all.first_where(known => text.starts_with(known.sign)) else :pass
  action = read_mechanism(text.trim_prefix(qualifier.sign))
  @mechanisms.push(Term { written, qualifier, action })
}

fn read(text: Str) -> Policy {
  var reader = Reader {}
  for written in text[mail_records.spf_version.size..].split(' ') {
    if written.is_empty() { continue }
    reader.add(written) catch e {
      fail Mistake { message: "The SPF term \"{written}\" {e.reason}." }
    }
  }

  var terms = take reader.mechanisms
  if reader.redirect is some(redirect) { terms.push(redirect) }
  last = terms.find_where(term => term.action is :all) else return Policy { terms, ignored: [] }
  ignored = terms.split_off(last + 1)
  Policy { terms, ignored }
}

// Reads a record that `mail_records.kind_of` calls SPF. Fails at its first mistake.
pub fn policy_of(record: Record) -> Policy {
  read(mail_records.text_of(record) else panic("an SPF record has a text"))
}
