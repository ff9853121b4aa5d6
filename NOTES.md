# Notes

## Rules that must always hold

1. A note is credited once, however many replies repeat it, and however slow a reset is.
2. A note is credited only after it's stacked, and never while it's held or once it's returned.
3. A note is worth exactly what the device said, in whole cents. No value is guessed.
4. If the event count advances beyond the events shown, the clerk is told how many are missing. If the
   log shows every poll, with at most five events between them, no whole turn of the event count between
   two good replies goes unlisted either. Both hold with `--csv` too, even for a count that was replaced.
5. A restart never counts as a wraparound.
6. A frame that fails its checks never adds to a total.
7. A stray byte on a line of its own never makes a late id or scale pass for another's.
8. No answer is used if a different one follows it before the host's next frame.
9. However often a bag is counted, only its last count is in the deposit.
10. For each country, the whole log's total is declared, plus over, less short, plus undeclared.
11. A count in doubt is never called balanced, over or short without that warning, in the report or in
    the table.
12. Every figure in the table is the one that the report gives, and for each country its `counted` column
    adds up to the whole log's total.
13. A printed table exits with 1 exactly when a row is over, short or in doubt.

The owner has accepted a limit on rule 1, for a slow reset before the log's first reply, and one on
rule 4, for a late reply before a silence. README.md gives both.

## Other rules

- A note belongs to the bag that was open when a reply first showed it, held or stacked. That
  goes for a note that's held in the log's first reply, or in one that contradicts the last.
- After a gap or a restart, a held note is listed as lost under its bag. If it's then stacked, it goes
  to the bag that's open. After an unanswered reset it stays with its bag, which lists the reset.
- A jam or a fault is listed under the open bag, even while an earlier bag's note is held.
- A stacked note is credited even if it wasn't seen held, as a device may be set not to hold notes.
- Each `bag` line begins a new bag, even if its name was used before. Whatever comes before the first
  is reported as "Outside any bag", and counts in the whole log's total.
- Each country has its own total.
- If the device gives one channel two values, or one country two scaling factors, the notes concerned
  are counted but are in no total. The log doesn't show when the change happened.
- A bill id or a scale that may be a late answer about another channel or country is skipped with a
  remark. So is a scale that may be a late serial number (header 242) or comms revision (4). No other
  request casts doubt, since a counter ignores those that it doesn't support.
- A damaged line stands for an answer only if it's a row of exactly as many hex bytes: 12 for an id, 8
  for a scale, a serial number or a comms revision, and 16 for a poll's reply. After any other, the
  request counts as unanswered, even if its answer comes next. None stands for the answer to any other
  request, such as a reset, whose echo has the same size.
- If a request gets good answers that differ, refusals included, before the host's next frame, it counts
  as unanswered. That frame may be damaged, and no other line ends the wait for it. The first answer is
  remarked on as perhaps late only if it would have been used. One that's only repeated is used once.
- The doubt over an id or a scale ends at an answer that can't be late, such as a poll's, or one that
  differs from what a repeated request has already got. A serial number or a comms revision ends it just
  as a scale would.
- An answer that a channel or a country isn't in use is ignored, and doesn't undo an earlier value.
- Missing events are counted as events and not as notes. A held and stacked note is two.
- A good reply that follows 50 or more polls with none lists that silence as uncertain, ahead of its
  other findings, and under the bags that missing events would have. It changes no credit, and a held
  note is still followed. Only polls of the counter in good frames count, since the last good reply or
  confirmed reset, and none before the log's first good reply.
- If the count falls to 5 or more, the device may have restarted or wrapped. The five events shown are
  new either way, so they're credited, and the stretch is uncertain.
- A reply that contradicts the one before earns no credit. Its stacked notes, jams and faults are
  listed, even if they were before, and counting goes on from it. So are those of the log's first
  reply, if it's inside a bag.
- If the last good reply before a confirmed reset had a count above 0, and the next repeats it or
  carries on with up to four new events, that's a contradiction, even if a restart could have left the
  same list. A reply with a count of 0 never carries on.
- The first good reply after a confirmed reset is also a contradiction if its count is 1 to 4, and it
  lists an event beyond that count.
- Every restart is uncertain, and so is a reset that got no answer. The exception is a reset at
  the log's start, if it's confirmed, or a poll is answered, before the first bag.
- A reset that's broadcast to address 0 is a reset of the counter. With `--crc` it always counts as
  unanswered, since the answer doesn't say who sent it. Other broadcasts are ignored.
- If a bag has no good reply, or none after its last poll or damaged frame, the next reply's notes,
  jams, faults and gaps are uncertain for it too. So is the end of the log, if no reply follows.
- A damaged frame is skipped with a remark, since the next reply repeats its events. A line that isn't
  a frame, a comment, a bag, a recount or a declared amount stops the program, since it may have been
  meant to begin a bag. So does a damaged frame with "bag", "recount" or "declared" in it.
- A log in which no poll has a good reply is refused.
- A jam, a fault, an uncertain stretch or a note of unknown value marks its bag CHECK. A remark doesn't.
- A declared amount has no sign and no leading zero, and may leave out both its commas and its cents.
  Any spaces or tabs may separate the words of its line.
- A slip that declares 0.00 is still a slip, so none of that bag's money is undeclared.
- A recount's name has to match byte for byte, apart from the spaces around it.
- A recount is compared with all of its bag's earlier counts, even those in doubt. A higher figure
  stands at once.
- In the table, a note with no price is in no row's `notes`. What's outside any bag gets the row with
  no country only if it's in doubt and has no total.
- Each row of a count that's in doubt and has no slip has `(count in doubt)` as its whole `result`.
- In the table only, a name that begins with `=`, `+`, `-` or `@` has `'` before it, inside any quotes.
