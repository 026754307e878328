# Notes

## Open questions
- **May a serial be typed by hand?** SPEC.md says that it goes up only if the records changed. So a
  typed serial is kept only if the records changed too, and it's ahead of the saved one. Staff can't
  raise the serial alone to force a zone transfer.
- **May a zone with errors be saved?** SPEC.md says only that they're flagged. So it may, after a
  warning that Enter doesn't dismiss.

## Rules that must always hold
1. The name and lifetime in the margin are the ones that a name server would give that record.
2. Saving writes my text as I left it, comments and layout included. Only the serial may differ.
3. A save raises the serial once if the records changed, and leaves it alone if they didn't.
4. The summary lists every record that really changed, and no other.
5. An alias that shares its name with an address or mail record is flagged, and so is an alias loop.
6. A trial lookup answers from the text on the screen, always ends, and calls a name outside the
   zone unchecked, never right or wrong.
7. A save never leaves half a file, and never replaces a colleague's changes without telling me.
