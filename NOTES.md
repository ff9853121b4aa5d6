# Notes

## Rules that must always hold

1. A note is credited once, however many replies repeat it, and however slow a reset is.
2. A note is credited only after it's stacked, and never while it's held or once it's returned.
3. A note is worth exactly what the device said, in whole cents. No value is guessed.
4. If the event count advances beyond the events shown, the clerk is told how many are missing. If the
   log shows every poll, with at most five events between them, no whole turn of the event count between
   two good replies goes unlisted either. Both hold with `--csv` too, even for a count that was replaced.
5. A restart never counts as a wraparound.
6. A frame that fails its checks never adds to a total.
7. A stray byte on a line of its own never makes a late id or scale pass for another's.
8. No answer is used if a different one follows it before the host's next frame.
9. However often a bag is counted, only its last count is in the deposit.
10. For each country, the whole log's total is declared, plus over, less short, plus undeclared.
11. A count in doubt is never called balanced, over or short without that warning, in the report or in
    the table.
12. Every figure in the table is the one that the report gives, and for each country its `counted` column
    adds up to the whole log's total.
13. A printed table exits with 1 exactly when a row is over, short or in doubt.

The owner has accepted a limit on rule 1, for a slow reset before the log's first reply, and one on
rule 4, for a late reply before a silence. README.md gives both.

## Other rules

### Lines

- A log is refused if no poll has a good reply, or if a line isn't a frame, a comment, a bag, a recount or
  a declared amount. So is one with "bag", "recount" or "declared" in a damaged frame.
- It's also refused if a `recount` names no earlier bag, or if a `declared` line is malformed, comes before
  the first bag or repeats a country in one count.
- A declared amount is under a billion, and has no sign and no leading zero. Any spaces or tabs may
  separate the words of its line.
- A recount's name has to match byte for byte, apart from the spaces around it.

### Answers

- A damaged line stands for an answer only if it's a row of exactly as many hex bytes: 12 for an id, 8 for
  a scale, a serial number or a comms revision, and 16 for a poll's reply. None stands for the answer to
  any other request, such as a reset, whose echo has the same size.
- A refusal is among the answers that can differ, and the host's next frame ends the wait for them even if
  it's damaged. A dropped answer is remarked on as perhaps late only if it would have been used. One
  that's only repeated is used once.
- The doubt over an id or a scale ends at an answer that can't be late, such as a poll's, or one that
  differs from what a repeated request has already got. A serial number or a comms revision ends it just
  as a scale would.
- An answer that a channel or a country isn't in use is ignored, and doesn't undo an earlier value.
- A reset that's broadcast to address 0 is a reset of the counter. With `--crc` it always counts as
  unanswered, since the answer doesn't say who sent it. Other broadcasts are ignored.

### Notes

- A note belongs to the count that was open when a reply first showed it, held or stacked, even if that
  reply was the log's first or a contradiction. A stacked note is credited even if it wasn't seen held.
- After missing events or a restart, a held note is listed as lost under its count. If it's then stacked,
  it goes to the count that's open. After an unanswered reset it stays with its count, which lists the reset.
- If a count has no good reply, or none after its last poll or damaged frame, the next reply's notes, jams,
  faults, missing events and silence are uncertain for it too. So is the end of the log, if no reply follows.
- A silence is measured in good polls of the counter, since the last good reply or confirmed reset. It's
  listed ahead of the reply's other findings. It changes no credit, and a held note is still followed.
- If the event count falls to 5 or more, the counter may have restarted or wrapped. The five events shown
  are new either way, so they're credited, and the stretch is uncertain.
- Every restart is uncertain, and so is a reset that got no answer. The exception is a reset at the log's
  start, if it's confirmed, or a poll is answered, before the first bag.
- A reply that contradicts the one before earns no credit. Its stacked notes, jams and faults are listed,
  even if they were before, and counting goes on from it. So are those of the log's first reply, if it's
  inside a bag.
- The first good reply after a confirmed reset is a contradiction in two cases, and never if its event count
  is 0. In one, it repeats a reply whose event count was above 0, or adds up to four events to it. In the
  other, its event count is 1 to 4, and it lists an event beyond that.

### Slips, recounts and the table

- A count with a slip gets a row for each country that's declared or has a total, and one that isn't
  declared counts as 0.00. A slip of 0.00 is still a slip, so none of that bag's money is undeclared.
- A recount is compared with all of its bag's earlier counts, even those in doubt. A higher figure stands
  at once.
- The table's rows are in log order, and then alphabetical by country, with none for the whole log. A count
  with no total and no slip gets one row with no country. What's outside any bag gets that row only if it's
  in doubt.
- In the table, a note with no price is in no row's `notes`. A name is quoted if it has a comma or a double
  quote, and any `'` before it goes inside the quotes. The report and standard error give no such `'`.
