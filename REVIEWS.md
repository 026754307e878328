# Reviews

## 8 January 2027, of 986c772
I read all the code but the tests, and drove the built program in tmux. I tried serials at the edges
of days, months, leap years, 1990, 2099 and 2^32; two dialogs at once; undo across a save; two editors
on one file; a file that was cut short, doubled, removed, put back, linked or given an ACL; CRLF, a
BOM and control characters; about 50 odd records, and 30 lookups and senders; screens from 6 to 75
rows; and 100,000 records, pasted, retimed and swallowed by a `(`. No single action took more than
about a second, and nothing panicked. I didn't try another user's file, or a change of date mid-session.

Each case is example.com.zone, which starts with these lines:

    $ORIGIN example.com.
    $TTL 1h
    @ SOA ns1 hostmaster (
          2024031502
          2h 1h 2w 5m )
      NS ns1
    ns1 A 192.0.2.1

### Bugs
**1. In a short terminal, a save throws away a colleague's change without saying so.**
- Input: a terminal of 80 columns and 11 rows, which is about half of a standard one. The file also has
  `@ MX 10 ns1` and `  TXT "v=spf1 mx -all"`. Open it, cut those two lines, and type `www CNAME nope`.
  From outside, add `shop A 192.0.2.9` to the file. Press Ctrl-S, and then `y`.
- Right: the dialog says that someone else has changed the file, before `y` can save. NOTES.md's
  rule 7 is that a save "never replaces a colleague's changes without telling me".
- Seen: the dialog opens scrolled past that warning. It shows the two losses, "The zone has 1 error",
  the counts and one row of the list, so those seem to be all that the `y` is for. PgUp and Tab don't
  bring the warning into view, and the `y save anyway` hint is cut off too. `y` saves, and `shop` is gone.
- The more warnings there are, the taller the screen that it happens on. With one other warning, this
  one is wholly hidden at 8 rows. With four losses and an error, it's hidden at 13, and whole only
  from 15. Losses go off the top as well. At 24 rows every dialog that I tried fitted.

**2. An `$INCLUDE` excuses a target's missing dot if another name has lost its dot too.** This is minor.
- Input: add `$INCLUDE extra.inc`, `_dmarc.example.com TXT "v=DMARC1; p=none"` and `@ MX 10 example.com`.
- Right: the MX gets a warning, as it does without the TXT. No record is at example.com.example.com.
  README.md says that such a target gets an error or a warning, and that an `$INCLUDE` doesn't excuse
  it. NOTES.md says that it "gets a warning if it has dots and no final one".
- Seen: the MX gets only `?`, with "example.com.example.com. has no records", and Ctrl-N skips it.
  The TXT does get its own warning.

### For the owner to decide
Each of these follows the rules as they're written, but could hurt a customer. I saw them all.

Serials:
- One serial can go to two different zones. Add `www A 192.0.2.3` and save, which gives 2027010801.
  Put the old file back from outside, cut `www`, and save with `y`. It says "The serial stays
  2024031502", though the screen had 2027010801. The next change gets 2027010801 again, so a secondary
  that fetched the first would ignore it.
- If the file holds the zone twice, with 2024031502 and then 2026010101, cutting the first copy saves
  2024031502 on Enter. The dialog does say that 2026010101 is replaced.
- A typo such as 2072010801 for 2027010801 is saved on Enter, and stays ahead for 45 years. A counter
  that has reached 2000010105 jumps to today.

Mail that's lost on Enter alone, with no word of a loss:
- Cutting `_dmarc CNAME d.example.net.`, or an `$INCLUDE` line, whatever its file holds.
- Adding `shop A 192.0.2.9` beside `* MX 10 ns1`, which takes the wildcard's MX from `shop`.
- Changing the only MX to `MX 0 .`, or delegating a name that keeps its MX. The last gets a `W`.
- Changing `v=DMARC1` to `v=dmarc1`, or dropping the semicolon after it where `rua=` comes next.
  Neither gets a mark, and by RFC 7489 receivers ignore both.
- Cutting `v = DMARC1; p=reject`, which that RFC allows, but which isn't taken for a DMARC record.

Mistakes with no mark:
- An SPF record with a mistyped `a:mial.example.com`. With three such terms before its `ip4:`, a trial
  still says pass, where a receiver may give error.
- An SPF record inside a second pair of quotes, or in single quotes.
- `s._domainkey TXT "k=rsa; p=!!"`, since it has no `v=DKIM1`.
- `h1 A 192.0.2.1` beside `$GENERATE 1-3 h$ CNAME ns1`. Only the `$GENERATE` has a `?`.
- A file named db.example.com.internal, with `@ SOA` and no `$ORIGIN`, is read as the zone
  example.com.internal. Only the margin shows it.

Others:
- If a name has two different aliases, the second gets an `E`, but a lookup follows the first and says
  "Answered from this zone", with no word of the second.
- A save leaves another hard link with the old text, a lost terminal discards the edits, and one
  Latin-1 byte in a comment keeps the file from opening.

## 8 January 2027, a second review, of 9e84643
The code is as it was for the first review, so its two bugs are still open. I drove the built program
where that review hadn't:
- The lookup panel and the rows below the text, on short and narrow screens, with long keys and many
  marks. Paging through answers and changes, tabs and wide characters, and pastes of bad bytes.
- About 35 lookups and senders, reverse zones, `$ORIGIN .`, files with no `$TTL`, and slips of typing.
- A file that was empty, read-only, another user's, or turned into Latin-1 or a pipe while open; a link
  that was broken or pointed elsewhere; and a folder that was removed or swapped. All of that was as
  root, so a save by an ordinary user is still untried.
- 45,000 random keys in 150 sessions, sent in bursts among resizes. Nothing panicked.
- A chain of 5,000 aliases, 10,000 records at one name, a line of 1 MB and 20,000 edits in one session.
  No key was slower than README.md says.
- A time zone in which it's still yesterday. In a test, I also moved one session's clock over New Year,
  backwards, to 1970 and 2100, and to a leap day. Every serial was right.

I found no bug that writes a wrong file. Each case starts with the same seven lines as above.

### Bugs
**3. In a short terminal, a lookup gives its verdict without its warning or its records.**
- Input: a terminal of 80 columns and 11 or 12 rows, which is half of a standard one. Add
  `$INCLUDE extra.inc`, `@ MX 10 mail` and `@ TXT "v=spf1 mx -all"`. Press Ctrl-T, and ask
  `@ from 192.0.2.2`.
- Right: the answer says "This may be incomplete, since line 8 isn't understood", as it does on a taller
  screen. NOTES.md says that with an `$INCLUDE` "each lookup says that it may be incomplete". If
  extra.inc has `mail A 192.0.2.2`, the true verdict is pass.
- Seen: only "The verdict is fail, by -all on line 10", and a `…` in the border. The help says
  "PgDn more", but PgDn does nothing.
- Likewise, add just `@ MX 10 nope`, and ask `@ MX`. All that can be seen is "Answered from this zone",
  and not the record, or that its server doesn't exist. With an `$INCLUDE`, records show only from 15 rows.

**4. A lookup that's left open can hide all of the text, while keys still edit it.**
- Input: 80 columns and 11 rows. Press Ctrl-T, ask `@ MX`, press Enter, and type `zz`.
- Right: the cursor's line stays in view. README.md says that Enter "leaves the answer open while you edit".
- Seen: no line of the file is on the screen, and the `zz` goes into it all the same.
- With the cursor on a DKIM key of 736 characters, which is 4096 bits, the same happens at 20 and 21
  rows. At 24 rows, such a key or an SPF record with five providers leaves two lines of the text.

**5. Unchecked terms crowd out an SPF error's term, however tall the screen is.** This is minor.
- Input: 80 columns and 50 rows. Add `@ TXT "v=spf1 a mx include:spf1.example.net … -all"`, with nine
  includes, spf1 to spf9. Press Ctrl-N.
- Right: the error names `include:spf9.example.net`, since the mail ticket has each message quote "any
  term at fault". README.md also says that those rows spell out the cursor's line.
- Seen: "This needs more than ten lookups, which is SPF's limit. …", and then nine rows of "Unchecked",
  each cut off too. The record isn't spelled out, though most of the screen is empty.

**6. After some slips in a lifetime, the lines below take an older one.** This is minor, since the slip
itself gets an `E`.
- Input: remove the `$TTL` line, and make the SOA `@ 1h SOA`. Add `a 300 A 192.0.2.2`,
  `b l200 A 192.0.2.3` (with a letter l) and `c A 192.0.2.4`.
- Right: `c` gets an error, as it does after `12OO`. NOTES.md says that the lines which would inherit a
  mistaken lifetime "get errors too, and never another value".
- Seen: `c` has no mark, and shows 5m, "inherited from line 7". It's the same after `"1200"` in quotes.

### For the owner to decide
None of these breaks a written rule, but each could hurt a customer. I saw them all.

Saved on Enter alone, with no warning:
- Any change to the records of a signed zone. Its RRSIGs go stale, as NOTES.md says, so validating
  resolvers would reject those answers. Neither the dialog nor README.md mentions it.
- Cutting `mail A 192.0.2.2` beside `@ MX 10 mail` and `* A 192.0.2.80`. The mail then goes to the
  wildcard's server, and no line has a mark. A typo such as `MX 10 mial` gets none there either.
  With an unrelated `$INCLUDE` in place of the wildcard, the MX gets only `?`.
- Taking the indent off `IN MX 20 b.example.net.`, which moves it to the name in.example.com. Or
  "commenting out" a line with `#`, which makes the name #old.example.com. The summary does list both.
- Open the file by a relative path, and then move its folder aside and put a copy in its place, as a
  deployment might. The editor says "Saved", but the file at the original path doesn't get the change.

Mistakes with no error or warning:
- `MX 10 ns1.`, with a dot too many, and `w CNAME https://example.net.` get the same `?` as a good target.
- `admin@example.com.` as the SOA's mailbox, and `MX 0 .` beside another MX.
- `include=example.net` or `ip4=192.0.2.1` in an SPF record, `v=spf` without its 1, and a policy that's
  only in the old type SPF. Receivers ignore them all.
- `v=spf1 mx -all` with eleven MX records. A trial of the last server says pass, where RFC 7208 gives error.
- A DMARC record at `shop._dmarc` in place of `_dmarc.shop`, one with a blank before `v=`, or one with
  `p=rejct; p=none`. Also a DKIM record at `s.domainkey`, without the underscore.

Others:
- If a name has both an alias and an SPF record, trying a sender follows the alias and can say pass, with
  no word of the conflict. A lookup of its TXT does mention it, and both lines have an `E`.
- `* TXT "v=DMARC1; p=reject"` is warned of as a record that won't be found, though a lookup finds it.
- In a terminal that doesn't mark pastes, pasting `gateway A 192.0.2.8` into the save dialog counts as `y`.
