# Notes

## Rules that must always hold
1. The name and lifetime in the margin are the ones that a name server would give that record.
2. Saving writes my text as I left it, comments and layout included. Only the serial may differ.
3. A save raises the serial once if the records changed, and leaves it alone if they didn't.
4. The summary lists every record that really changed, and no other.
5. An alias that shares its name with an address or mail record is flagged, and so is an alias loop.
6. A trial lookup answers from the text on the screen, and always ends. A name outside the zone is
   unchecked, never right or wrong, and no sender's verdict depends on one.
7. A save never leaves half a file.
8. Enter alone never saves over a colleague's changes, renames the zone, writes a serial when the one
   before it is unknown, or loses a name's last MX, SPF or DMARC record. Those take `y`, which never
   saves until I've been shown every reason why it's needed.
9. The serial that's written is the one that the save showed me.
10. A serial that isn't dated never jumps to today's date, unless I type it.
11. A key never edits the text while the cursor's line is out of view.

The rules below are those that neither SPEC.md nor README.md gives.

## Reading the file
- A lifetime comes from the record, or else `$TTL`, or else the last one written. If the SOA has none
  of those, its minimum acts as `$TTL`, as in BIND.
- The margin takes no account of a `$TTL` in an included file.
- A line with a mistake still hands down its name and its lifetime. If the mistake is in one of those,
  the lines that would inherit it get errors too, apart from the lifetimes in README.md's limits.
- A mistyped keyword such as `$TLL` hands down nothing, since there's no telling what it was meant to
  be. The lines below it take an older value, with no mark.
- Only class IN is read. A type that the editor doesn't know has to be written as `TYPE123 \# …`.
- Any type may be written by its number. `\#` data isn't decoded, so a target in it gets no mark, and
  it's an error for A, AAAA, CNAME, DNAME, MX, NS, PTR, SOA and SRV, whose data the checks need. The one
  exception is a TXT's, which the checks on mail do read.

## Marks and lookups
- An `$INCLUDE` or a `$GENERATE` is marked unchecked, as is a target that it might supply, unless that
  seems to have lost its final dot. Each lookup then says that it may be incomplete.
- If records of one name and type have different lifetimes, each shows its own, with a warning. A
  server uses just one, but servers differ on which, so reordering them isn't a change.
- An alias conflicts with every type but RRSIG and NSEC. One that only leads into a loop is flagged too.
- Names at or below a delegation, or below a DNAME, are unchecked, like those outside the zone.
  So a target there gets only a `?`, even if it has lost its final dot.
- The mailbox of an SOA or an RP gets a warning if it has an unescaped dot and no final one.
- A target of `.` means "none" in MX, SRV, NAPTR, HTTPS and SVCB.
- A lookup follows aliases unless it asks for CNAME, RRSIG or NSEC. One with no type follows them too.

## What counts as a change
- Order, letter case in names, repeated records, and other spellings of the same value aren't changes.
  A new lifetime is, and so is a new SOA field other than the serial.
- Rare types' spellings are matched only so far. NSEC's list of types, LOC's numbers and the like are
  compared word for word, an HTTPS parameter's value as a string, and `\#` data only with other `\#`
  data. So `port=0443` to `port=443` counts as a change.
- A line that isn't understood counts as changed if its words change, or what it would inherit.
  An `$INCLUDE` would inherit the name above it, since its file may start with an indented line.
- Losses are among the records that can be read, whether or not a lookup would reach them. So cutting
  a line that isn't understood is no loss, and nor is delegating a name that keeps its MX.

## Serials
- Leading zeros aren't among a dated serial's ten digits.
- After 4294967295 comes 1.
- A serial that gets ahead of the calendar gets no warning.
- If the clock's year isn't in 1990 to 2099, no serial is dated today, so a dated one just counts on.
- If a save goes on from a serial that's ahead of the file's, as when an older copy was put back, it
  moves to today only if both are dated.
- If the file's SOA has too few or too many fields, the number in its serial's place isn't its serial
  for rules 8 and 10, since it may be a period, or half of a serial. Words that an unclosed `(` swallows
  count as fields.
- If someone else breaks the file's SOA while I have it open, my save doesn't say that the serial may be
  behind, since it goes past the one last opened or saved. It takes `y` for their change.

## Saving
- A text without exactly one SOA that can be read may still have its comments saved. A mistyped `$TTL`
  that the SOA inherits keeps it from being read, so that has to be mended before records are saved.
- If the file's SOA has a mistake but its name can be read, saving another name is still a renaming.
- The file has to exist to be opened. New lines end as its first line does.
- A save replaces the file. It keeps the mode and the group, and follows a symbolic link. Other hard
  links keep the old text, and unless root saves it, the file becomes the saver's.
- A signal or a lost terminal discards unsaved edits, and never writes them to the live zone.

## The screen
- When rows are short, those that spell out the cursor's line give way first. A lookup that's left open
  can take them all.
- For rule 8, a reason has been shown once each part of it has been in view since Ctrl-S, in any order
  and at any size. Paging that's typed ahead counts.
- While a save's summary is out of view, its serial is repeated above the keys, for rule 9.
- If an answer's opening lines leave no row for the rest, they're paged with it, and the warning that it
  may be incomplete stays above them.

## Mail
- An MX that names a wildcard itself, as in `MX 10 *`, gets no warning, since the address is that name's own.
- Only a TXT can be an SPF record. The old type SPF is ignored, as it is by receivers.
- Only a space ends a word of an SPF record. Text such as `v=spf1mx`, or with a blank before `v=spf1`,
  gets an error but isn't the name's SPF record, since receivers pass over it.
- A record is a repeat only if its strings are the same. The same text in other capitals, or split
  elsewhere, is a second record, since a name server sends both.
- A name in an SPF record that DNS can't hold, such as `a..example.com`, breaks the syntax. So does a
  second `redirect=` or `exp=`. A record that breaks the syntax is marked for its first such term.
- An `include:` or `redirect=` isn't followed into a broken SPF record, or a name that has two. The
  error is on those records. Only a loop and the count of lookups are passed up to a record that leads there.
- `exp=`, an unknown modifier and a term that `all` cuts off get no `?`, whatever they hold. Nor does
  `mx` for a server that's unchecked, since the MX has that mark.
- A DKIM key needs its `=` padding. Letter case is ignored in DMARC's and DKIM's `p=` too.
- An error asks about quotes if any of the record's strings lacks them.
- A term's line is the first line of its record.
- A sender such as `::ffff:192.0.2.1` is taken as IPv4.
- The order of MX records doesn't matter. A server that has the address comes first, then one that's
  unchecked, and then one that's an alias loop.
