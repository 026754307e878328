// Checks the TXT records that are about mail.
import ./mail_records { Kind, begins }
import ./names { Name }
import ./problems { Problem }
import ./records { Record }
import ./spf_checks
import ./zones { Zone }

const base64_digits = ascii_set_where(c => c is 'a'..='z' | 'A'..='Z' | '0'..='9' | '+' | '/')

// Returns what's wrong with text that was meant to be about mail, but that receivers pass over.
fn near_miss(text: Str) -> Text? {
  var rest = text
  if rest.next_char() is some('“' | '”' | '„' | '‘' | '’' | '‚') and begins(rest, "v=") {
    return "The text begins with a curly quote, so receivers ignore it."
  }

  if begins(text, mail_records.spf_version) {
    return "\"{text.cut(' ').0}\" needs a space after v=spf1, or receivers ignore it."
  }

  if begins(text.trim_start(), mail_records.spf_version) {
    return "There's a blank before v=spf1, so receivers ignore it."
  }

  none
}

// DMARC and DKIM records are both lists of tag=value, with semicolons between.
fn p_values(text: Str) -> List<Str> {
  text.split(';').filter_map(part => {
    (tag, value) = part.cut('=')
    if tag.trim().equals_no_case_ascii("p") { (try value).trim() } else { none }
  })
}

fn dmarc_mistake(owner: Name, text: Str) -> Text? {
  // Such a record only agrees to take another domain's reports (RFC 7489, section 7.1).
  if owner.text.contains("._report._dmarc.") { return none }

  policies = p_values(text)
  if policies.any(policy => policy.lower_ascii()[..] is "none" | "quarantine" | "reject") {
    return none
  }

  found = if policies.first() is some(policy) { ", but has \"p={policy}\"" } else { "" }
  "A DMARC record needs a p= of none, quarantine or reject{found}."
}

fn is_base64(text: Str) -> Bool {
  digits = text.trim_suffix("=").trim_suffix("=")
  text.size % 4 == 0 and digits.bytes.all(byte => base64_digits.has(byte))
}

// A whole key would crowd the rest of its message off the screen.
const max_key_bytes_shown = 40

fn dkim_mistake(text: Str) -> Text? {
  keys = p_values(text)
  if keys.any(key => is_base64(key.words().list().join(""))) { return none }
  first = keys.first() else return "A DKIM record needs a p= with its key."
  more = if first.size > max_key_bytes_shown { "…" } else { "" }
  "The DKIM key \"p={first.first_bytes(max_key_bytes_shown)}{more}\" isn't valid base64."
}

// Checks a TXT by itself. An SPF record's terms lead to other records, so `spf_checks` reads those.
fn check_text(record: Record, kind: Kind?, text: Str) -> Problem? {
  mistake = match kind {
    some(:spf) => none
    some(:dmarc) => dmarc_mistake(record.owner, text)
    some(:dkim) => dkim_mistake(text)
    none => near_miss(text)
  }

  mail_records.error(record, try mistake)
}

// Flags each of these records whose name has another that isn't just a repeat of it.
fn check_rivals(records: [Record], indexes: [Size], kind: Kind) -> List<Problem> {
  holdings = mail_records.by_owner(records, indexes)
  indexes.filter_map(at => {
    record = records[at]
    :several(first, second) = holdings[record.owner] else return none
    line = records[if mail_records.is_repeat(record, records[first]) { second } else { first }].line
    message =
      "A name can have only one {kind.title} record, and there's another on line {line + 1}."
    mail_records.error(record, message)
  })
}

// Warns of each of these DMARC records that no receiver would look for.
fn check_dmarc_places(zone: Zone, indexes: [Size]) -> List<Problem> {
  records = zone.listing.records
  strays = indexes.filter(at => not records[at].owner.text.split('.').has("_dmarc"))
  if strays.is_empty() { return [] }

  aliased = Set.of(records.filter_map(record => {
    if record.kind != "CNAME" { return none }
    if zone.locate(try record.content.target?.name) is :found(owner) { owner } else { none }
  }))

  strays.filter(at => not aliased.has(records[at].owner)).map(at => {
    message = "This DMARC record won't be found: {records[at].owner.text} has no _dmarc label, "
      + "and no alias leads to it."
    problems.warning(records[at].line, message)
  })
}

pub fn check(zone: Zone) -> List<Problem> {
  records = zone.listing.records
  var found = List<Problem>(), spf_records = List<Size>(), dmarc_records = List<Size>()
  for at, record in records {
    text = mail_records.text_of(record) else continue
    kind = mail_records.kind_of(text)
    if check_text(record, kind, text) is some(problem) { found.push(problem) }
    if kind == :spf { spf_records.push(at) }
    if kind == :dmarc { dmarc_records.push(at) }
  }

  // These need all the records of a kind together.
  found.append(check_rivals(records, spf_records, :spf))
  found.append(spf_checks.check(zone, spf_records))
  found.append(check_rivals(records, dmarc_records, :dmarc))
  found.append(check_dmarc_places(zone, dmarc_records))
  found
}
