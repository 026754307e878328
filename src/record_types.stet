// The types of record, and the fields that each has after its name.

// Each field's description finishes the sentence "Expected …". The last six take all the words
// that are left.
pub table Field | description: Str {
  ipv4          | "an IPv4 address"
  ipv6          | "an IPv6 address"
  byte          | "a number from 0 to 255"
  number        | "a number from 0 to 65535"
  serial        | "a serial number from 0 to 4294967295"
  period        | "a period such as 3600 or 1h"
  target        | "a name"
  mailbox       | "a name"
  other_name    | "a name"
  tag           | "a word"
  string        | "a string"
  strings       | "a string"
  hex           | "pairs of hexadecimal digits"
  base64        | "a key in base64"
  raw           | `\# and a length, and that many bytes in hexadecimal`
  parameters    | "parameters such as alpn=h2"
  words         | "anything"
}

// A `:target` is the name that a record sends its reader on to. These are only as exact as it takes
// to find the names, and to tell when a record has changed.
table fields_by_name(name: Str) -> List<Field>? {
  "A"                                 => [:ipv4]
  "AAAA"                              => [:ipv6]
  "CNAME" or "DNAME" or "NS" or "PTR" => [:target]
  "MX" or "AFSDB" or "KX" or "RT"     => [:number, :target]
  "SRV"                               => [:number, :number, :number, :target]
  "SOA"                               => [:target, :mailbox, :serial, :period, :period, :period, :period]
  "TXT" or "SPF"                      => [:strings]
  "CAA"                               => [:byte, :tag, :string]
  "HINFO"                             => [:string, :string]
  "URI"                               => [:number, :number, :string]
  "RP"                                => [:mailbox, :other_name]
  "NAPTR"                             => [:number, :number, :string, :string, :string, :target]
  "HTTPS" or "SVCB"                   => [:number, :target, :parameters]
  "SSHFP"                             => [:byte, :byte, :hex]
  "TLSA" or "SMIMEA"                  => [:byte, :byte, :byte, :hex]
  "DS" or "CDS"                       => [:number, :tag, :tag, :hex]
  "DNSKEY" or "CDNSKEY"               => [:number, :byte, :tag, :base64]
  "DHCID" or "OPENPGPKEY"             => [:base64]
  "RRSIG"                             => [:tag, :tag, :byte, :period, :tag, :tag, :number, :other_name, :base64]
  "NSEC"                              => [:other_name, :words]
  "CERT" or "CSYNC" or "LOC"          => [:tag, :words]
  "NSEC3" or "NSEC3PARAM" or "ZONEMD" => [:tag, :words]
  else                                => none
}

// Every type above has to be here, or a lookup would miss a record that's written by number.
table name_by_number(number: Int) -> Str? {
  1    => "A"
  2    => "NS"
  5    => "CNAME"
  6    => "SOA"
  12   => "PTR"
  13   => "HINFO"
  15   => "MX"
  16   => "TXT"
  17   => "RP"
  18   => "AFSDB"
  21   => "RT"
  28   => "AAAA"
  29   => "LOC"
  33   => "SRV"
  35   => "NAPTR"
  36   => "KX"
  37   => "CERT"
  39   => "DNAME"
  43   => "DS"
  44   => "SSHFP"
  46   => "RRSIG"
  47   => "NSEC"
  48   => "DNSKEY"
  49   => "DHCID"
  50   => "NSEC3"
  51   => "NSEC3PARAM"
  52   => "TLSA"
  53   => "SMIMEA"
  59   => "CDS"
  60   => "CDNSKEY"
  61   => "OPENPGPKEY"
  62   => "CSYNC"
  63   => "ZONEMD"
  64   => "SVCB"
  65   => "HTTPS"
  99   => "SPF"
  256  => "URI"
  257  => "CAA"
  else => none
}

// RFC 3597 lets any type be written by its number, so TYPE5 is another way to write CNAME.
pub fn usual_name(word: Str) -> Text {
  name = word.upper_ascii()
  number = (name.strip_prefix("TYPE") else "").parse_digits(10) else return name
  name_by_number(number) else "TYPE{number}"
}

// RFC 3597 also lets any data be written as its bytes.
pub const raw_fields: List<Field> = [:raw]

// Returns the fields of a type, given by its usual name, or none if there's no such type.
pub fn fields(name: Str) -> List<Field>? {
  number = name.strip_prefix("TYPE") else return fields_by_name(name)
  _ = try u16.of(try number.parse_digits(10))
  raw_fields
}

// The checks need the addresses and targets of these types, which raw data would hide.
pub fn may_be_raw(name: Str) -> Bool {
  name is not "A" | "AAAA" | "CNAME" | "DNAME" | "MX" | "NS" | "PTR" | "SOA" | "SRV"
}
