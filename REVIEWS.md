# Reviews

## 8 January 2027, of 986c772
I read all the code but the tests, and drove the built program in tmux. I tried serials at the edges
of days, months, leap years, 1990, 2099 and 2^32; two dialogs at once; undo across a save; two editors
on one file; a file that was cut short, doubled, removed, put back, linked or given an ACL; CRLF, a
BOM and control characters; about 50 odd records, and 30 lookups and senders; screens from 6 to 75
rows; and 100,000 records, pasted, retimed and swallowed by a `(`. No single action took more than
about a second, and nothing panicked. I didn't try another user's file, or a change of date mid-session.

Each case is example.com.zone, which starts with these lines:

    $ORIGIN example.com.
    $TTL 1h
    @ SOA ns1 hostmaster (
          2024031502
          2h 1h 2w 5m )
      NS ns1
    ns1 A 192.0.2.1

### Bugs
**1. In a short terminal, a save throws away a colleague's change without saying so.**
- Input: a terminal of 80 columns and 11 rows, which is about half of a standard one. The file also has
  `@ MX 10 ns1` and `  TXT "v=spf1 mx -all"`. Open it, cut those two lines, and type `www CNAME nope`.
  From outside, add `shop A 192.0.2.9` to the file. Press Ctrl-S, and then `y`.
- Right: the dialog says that someone else has changed the file, before `y` can save. NOTES.md's
  rule 7 is that a save "never replaces a colleague's changes without telling me".
- Seen: the dialog opens scrolled past that warning. It shows the two losses, "The zone has 1 error",
  the counts and one row of the list, so those seem to be all that the `y` is for. PgUp and Tab don't
  bring the warning into view, and the `y save anyway` hint is cut off too. `y` saves, and `shop` is gone.
- The more warnings there are, the taller the screen that it happens on. With one other warning, this
  one is wholly hidden at 8 rows. With four losses and an error, it's hidden at 13, and whole only
  from 15. Losses go off the top as well. At 24 rows every dialog that I tried fitted.

**2. An `$INCLUDE` excuses a target's missing dot if another name has lost its dot too.** This is minor.
- Input: add `$INCLUDE extra.inc`, `_dmarc.example.com TXT "v=DMARC1; p=none"` and `@ MX 10 example.com`.
- Right: the MX gets a warning, as it does without the TXT. No record is at example.com.example.com.
  README.md says that such a target gets an error or a warning, and that an `$INCLUDE` doesn't excuse
  it. NOTES.md says that it "gets a warning if it has dots and no final one".
- Seen: the MX gets only `?`, with "example.com.example.com. has no records", and Ctrl-N skips it.
  The TXT does get its own warning.

### For the owner to decide
Each of these follows the rules as they're written, but could hurt a customer. I saw them all.

Serials:
- One serial can go to two different zones. Add `www A 192.0.2.3` and save, which gives 2027010801.
  Put the old file back from outside, cut `www`, and save with `y`. It says "The serial stays
  2024031502", though the screen had 2027010801. The next change gets 2027010801 again, so a secondary
  that fetched the first would ignore it.
- If the file holds the zone twice, with 2024031502 and then 2026010101, cutting the first copy saves
  2024031502 on Enter. The dialog does say that 2026010101 is replaced.
- A typo such as 2072010801 for 2027010801 is saved on Enter, and stays ahead for 45 years. A counter
  that has reached 2000010105 jumps to today.

Mail that's lost on Enter alone, with no word of a loss:
- Cutting `_dmarc CNAME d.example.net.`, or an `$INCLUDE` line, whatever its file holds.
- Adding `shop A 192.0.2.9` beside `* MX 10 ns1`, which takes the wildcard's MX from `shop`.
- Changing the only MX to `MX 0 .`, or delegating a name that keeps its MX. The last gets a `W`.
- Changing `v=DMARC1` to `v=dmarc1`, or dropping the semicolon after it where `rua=` comes next.
  Neither gets a mark, and by RFC 7489 receivers ignore both.
- Cutting `v = DMARC1; p=reject`, which that RFC allows, but which isn't taken for a DMARC record.

Mistakes with no mark:
- An SPF record with a mistyped `a:mial.example.com`. With three such terms before its `ip4:`, a trial
  still says pass, where a receiver may give error.
- An SPF record inside a second pair of quotes, or in single quotes.
- `s._domainkey TXT "k=rsa; p=!!"`, since it has no `v=DKIM1`.
- `h1 A 192.0.2.1` beside `$GENERATE 1-3 h$ CNAME ns1`. Only the `$GENERATE` has a `?`.
- A file named db.example.com.internal, with `@ SOA` and no `$ORIGIN`, is read as the zone
  example.com.internal. Only the margin shows it.

Others:
- If a name has two different aliases, the second gets an `E`, but a lookup follows the first and says
  "Answered from this zone", with no word of the second.
- A save leaves another hard link with the old text, a lost terminal discards the edits, and one
  Latin-1 byte in a comment keeps the file from opening.
