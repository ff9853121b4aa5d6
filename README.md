# notecount

Reads a banknote counter's saved serial exchange (ccTalk), and prints the deposit total for each till
bag, with jams and uncertain stretches listed. It balances a bag against its till slip, if it has one.

    stet build
    tmp/main examples/morning.log

    Outside any bag: ok
      No notes credited
      remark  lines 1-12  the first reply shows earlier events

    Bag Till 1 (line 14): ok
      US 5.00   x 1   US 5.00
      US 20.00  x 2  US 40.00
      Total     x 3  US 45.00
      1 returned, 0 rejected
      remark  line 27  a frame was skipped: its checksum is wrong

    Bag Till 2 (line 31): CHECK
      US 5.00   x 2  US 10.00
      US 10.00  x 1  US 10.00
      US 20.00  x 2  US 40.00
      Total     x 5  US 60.00
      jam        line 34      a note jammed in the transport
      uncertain  lines 36-39  3 events missing, value unknown
      uncertain  lines 39-42  the device restarted, which erases any events not yet polled

    Whole log: CHECK
      US 5.00   x 3   US 15.00
      US 10.00  x 1   US 10.00
      US 20.00  x 4   US 80.00
      Total     x 8  US 105.00

Give `-` to read standard input, `--address N` if the counter isn't at address 40, and `--crc` if its
frames have a CRC-16 in place of the simple checksum. Encrypted ccTalk isn't read. `--csv` prints a table
for a spreadsheet in place of the report.

It exits with 0 if every bag is ok, 1 if something is marked CHECK, 2 if the log or the options can't
be used, and 3 if the report couldn't be written.

## The log

    # A comment. Each frame is in hex, after > if the host sent it, or < if it was received.
    > 28 00 01 9F 38
    < 01 0B 28 00 00 00 00 00 00 00 00 00 00 00 00 CC
    bag Till 1
    > 28 00 01 9F 38
    < 01 0B 28 00 02 03 00 03 01 00 00 00 00 00 00 C3

A `bag` line begins a bag, which lasts until the next. Poll once before the first, since events that
are already in the log's first reply aren't credited. A reset at startup belongs before it too. Poll
at the end of each bag as well, or its last notes go to the next bag with no warning.

Notes come from the polls (header 159), and restarts from those and from resets (1). A channel's
value comes from its bill id (157) and its country's scaling factor (156), anywhere in the log. The
few lines above have neither, so they report one stacked note of channel 3, in no total.

A request counts as unanswered if it gets good answers that differ before the host's next frame, or if
the first thing heard is a damaged line that doesn't have its answer's size.

## Slips and recounts

    bag Till 1
    declared US 1,250.00
    ...
    recount Till 1

`declared` gives the open bag's slip for one country, anywhere in that bag. The amount is under a
billion, and is written as the report writes it, though its commas or its cents may be left out. A bag
with a slip gets a row for each country that's declared or has a total, and is CHECK if it's over or
short. A country that isn't declared counts as 0.00.

    Declared EU 0.00: over EU 5.00
    Declared US 1,250.00: balanced

The whole log then ends with each country's sums. One till's over never cancels another's short, and
"undeclared" is the money in bags with no slip, or outside any bag.

    Declared US 150.00: over US 5.00, short US 20.00, undeclared US 0.00

A bag's rows end with `(count in doubt)` if it's CHECK for any other reason. So do the whole log's, if
any count in it is.

`recount` begins a fresh count of the latest bag with exactly that name, and otherwise acts as a `bag`
line. It inherits the slip, which its own `declared` lines correct. The count that it replaces is still
printed, as `replaced at line 40`, but is left out of the whole log and the exit code. A total that's
below the bag's highest is uncertain, until two counts running agree on it.

    uncertain  line 40  an earlier count found US 20.00 more

A log is refused if a `declared` line is malformed, comes before the first bag or repeats a country in
one count, if a `recount` names no earlier bag, or if a damaged frame has either word in it.

## The table for a spreadsheet

    tmp/main --csv day.log > day.csv

    bag,country,notes,counted,declared,result
    Till 1,US,3,45.00,45.00,balanced
    Till 2,EU,1,5.00,0.00,over 5.00
    Till 2,US,14,1230.00,1250.00,short 20.00
    Till 3,US,2,40.00,,
    Till 4,,0,0.00,,
    Till 5,US,1,20.00,,(count in doubt)
    "Deli, late shift",US,1,5.00,5.00,balanced (count in doubt)

A bag gets a row for each country that has a total or a declared amount, alphabetically, or one row with
no country if there's none. What's outside any bag comes first, and gets that row only if it's in doubt.
Bags follow in log order, and a recounted bag appears only where its last count is. There's no row for
the whole log. A result in doubt has the same warning as in the report. With no slip, `declared` is
empty, and `result` has only that warning, if any.

A name that begins with `=`, `+`, `-` or `@` gets a `'` before it, so that a spreadsheet won't run it.
It's then quoted if it has a comma or a double quote.

Exit codes and refusals are the report's, so a table exits with 1 exactly when a row is over, short or in
doubt. Missing events and silences go to standard error, a line each.

    notecount: Bag Till 2 (line 31): lines 36-39: 3 events missing, value unknown

## What's proved

To *list* something is to record it under a bag. Printing it, or any figure, is only tested, and the
table leaves most findings out. A *count* is one pass of a bag through the counter, and it *stands*
unless a recount replaces it. The counter's own number is the *event count*.

**Lines**

An answer doesn't say what it's for, and with `--crc` it doesn't say who sent it. So it's paired with
the request before it, and nothing proves that it really answers that one. A late answer can still
give a note the wrong price, or have it credited twice, as the limits below say.

- A frame is accepted exactly when it's in hex, and its length and checksum are right. The CRC's
  arithmetic is only tested.
- A line is read as a poll's reply, a confirmed reset, a bill id or a scale only if it's a good frame
  whose data fits the last request. Without `--crc`, it has to come from the counter's address. That
  request was a good frame too, with no damaged one since, and only one answer to it is used.
- No answer is used if the counter gives a different one, or a refusal, before the host's next frame.
- Every other such line is used, except for an id or a scale while an earlier answer is overdue.
- An answer is overdue if the host's next frame, even a damaged one, comes with no answer, refusal or
  damaged line in between. It's also overdue if the good answers differ, or if noise comes first, which
  is any damaged line without that answer's size. It stays overdue at least until a request gets a good
  answer, and no different one.
- No id is kept that could be another channel's overdue id. No scale is kept that could be another
  country's overdue scale, or an overdue serial number or comms revision.
- It isn't proved that every answer which may still come is overdue. One that follows a damaged line of
  its own size, or is two requests late, can be missed.

**Notes**

- A reply earns one credit for each of its new events that says a note was stacked. Nothing else earns
  one, no credit is taken back, and a reply that repeats the last earns none, unless a reset came
  between them.
- A reply is taken to carry on from the last only if each of its events is new or was in the last.
- The next reply after a confirmed reset is a contradiction in exactly two cases. In one, the event count
  was above 0, and it repeats the last reply, or carries on from it with up to four new events. In the
  other, its event count is 1 to 4, and it lists an event beyond that.
- A reply with an event count above 0 is taken to follow a restart only if each of its events is new or
  blank.
- If 50 or more polls in good frames get no good reply, the next good reply lists their number, unless
  it's the log's first. They're counted from the last good reply or confirmed reset.
- Each gap, restart or contradiction that's found is listed under the open bag, apart from a confirmed
  reset at the log's start. So is each new jam, and any jam in a contradictory reply or in a first reply
  inside a bag. Nothing that's listed is ever dropped.

**Money**

- A channel has a price exactly when the answers that were kept give one value for it and one scale for
  its country, and those come to whole cents. The price is that amount, with no rounding.
- Each credited note is in exactly one count of one bag. That it's the right bag is only tested.
- A count's total for a country is the sum of its notes' prices, and its number of notes at each price
  is right. A note with no price is in no total.
- A recount replaces the last count above it with its name, and nothing else replaces a count. The whole
  log has exactly the notes of the counts that stand.
- A count's over or short is the difference between its total and its slip. Which amounts are on that
  slip is only tested.
- If any bag has a slip, the whole log's declared, over, short and undeclared are each a sum over the
  counts that stand, and its total is declared, plus over, less short, plus undeclared.
- A recount has a shortfall exactly when its total for a country is below the bag's highest so far, and
  differs from the count just before. It's measured from the highest.
- A count is in doubt exactly when it lists a jam, a fault, an uncertain stretch or a shortfall, or has
  a note with no price. It needs a check exactly when it's in doubt, over or short.
- The whole log is in doubt, or needs a check, exactly when a count that stands does. If it needs a
  check, the command doesn't exit with 0.

**The table**

- Each row is of a count that stands. A country's row has that count's total and its number of priced
  notes. It has a declared amount, and an over or short, exactly if the count has a slip.
- Each bag has a row, and one for each country that's on its slip or has a total. What's outside any bag
  has a row if it's in doubt or has a total.
- For each country, `counted` adds up to the whole log's total.
- Once the table is printed, the command exits with 1 exactly when a row is over, short or of a count in
  doubt, and otherwise with 0.
- A result in doubt ends with `(count in doubt)`, and with no slip that's all of it. That wording is
  proved, but that it reaches the right rows, here or in the report, is only tested.

**A whole log**

These hold for any log that isn't refused, of the counter that src/day_model.stet describes. They assume
that whatever is read as a poll's reply is that counter's true event count and list, and that it empties
its list when it restarts. It restarts as it confirms a reset, unless the reset is *slow*, and then it
restarts later or never.

Counting begins at the log's first reply or confirmed reset. If that reset is slow, notes from before
the log can be credited. A count that's replaced keeps its credits and findings here, but it isn't in
the deposit, and isn't marked CHECK.

- No channel is credited with more notes than the replies showed stacked, counting each note once,
  however slow a reset is.
- Each of those notes is credited, if no reset is slow, the counter never restarts after counting
  begins, and fewer than 255 events go by between replies. If also no count lists a jam, a fault or an
  uncertain stretch, no note is missed between the start of counting and the last reply.

In each case below, the trouble is listed under the bag that's open when it shows, and that bag is CHECK.

- If 6 to 254 events go by between two replies with no restart or confirmed reset, the exact number
  missing is listed. If the event count wrapped, that number may be one of two that are offered. If it
  wrapped to a list which a restart could have left, a restart is listed in its place.
- If 6 to 254 go by between a confirmed reset that isn't slow and the next reply, the exact number
  missing is listed, or else a contradiction.
- If 255 or more go by between two replies with no restart or confirmed reset, a silence is listed. That
  needs the log to show a poll at least every five events, and no event to come between a reply and the
  poll before it.
- Each confirmed reset in a bag, or after counting begins, is listed as a restart.
- So is any other restart that makes the event count fall, if the next reply comes within 254 events
  and no confirmed reset has come since the last. After five events or more it's listed as a restart or
  a wraparound, with the number missing since the restart, and never as a plain wraparound.

The proof runs the real ledger in a loop of its own (src/ledger_proofs.stet). The command is proved
to pass on each entry that it reads, once and in order, with a remark in place of an answer that a
different one followed. It writes only the report or table that it made to standard output.

## What's only tested

- Splitting the input into lines, numbering them, and reading options and `bag`, `recount` and
  `declared` lines.
- Which good answers end the wait for an overdue one, and when a refusal, or a damaged answer of the
  right size, leaves one overdue.
- The words of the remark that a dropped answer gets.
- Which amounts a slip has or inherits, which `declared` lines are refused, and that they disturb
  neither the exchange nor a held note.
- Which bag a note goes to, and which earlier bags share a doubt when a poll had no good reply.
- That a silence is listed ahead of a reply's other findings, and that a shorter one isn't listed.
- That a bag with no trouble lists nothing, and that notes are still credited after a restart.
- Listing faults, lost or held notes, unanswered resets and a log that ends without a reply, and
  counting returned and rejected notes.
- Turning the proved figures and verdicts into the report's rows and words, and the table's text,
  including the `'` before a name.
- The order of the table's rows, that it has no extra row of zeros, and what goes to standard error.

Generated days on a simulated counter check most of these together, against what really happened. They
have jams, faults, gaps, silences, power cuts, confirmed, slow and unanswered resets, damaged requests
and replies, and both kinds of checksum. Another simulated counter, on a noisy line, loses, damages or
refuses its answers, or gives them one good request late, and no note may get the wrong price. Generated
logs in which a request has several answers are compared with tidied ones in which it has one or none.
Tables with generated names are read back, and no cell may be a formula. Generated days of slips and
recounts are compared with a plain model of the clerk's rules, as a report and as a table. Scripts run a
million polls and 300,000 counts in both ways, and a poll with a million answers, which each take under
a second.

Arithmetic and indexes that the compiler can't prove safe are checked as the program runs.

## Limits, and what each costs

- **It reads only ccTalk, in the hex log above.** Any other capture has to be converted, and given its
  `bag` lines. Nothing has been tried on a real counter, so check a known deposit first.
- **The counter is taken to empty its list when it restarts,** and a plain wraparound is ok. If it keeps
  its list, a restart near a count of 255, in a run of like notes, passes for a wraparound. That credits
  up to four notes twice in a bag that's ok.
- **A log is one capture, in order.** Two captures that overlap credit the shared notes twice, and only
  the bag at the join is CHECK.
- **A count's last notes go to the next if no poll ends it.** If the next is its recount, they're in
  that twice, and only a slip can show it.
- **A recount is compared on priced totals only.** If a replaced count had a note with no price and its
  recount doesn't, the recount can be ok though that note has gone. It shows only under the replaced
  count.
- **Two empty recounts agree on zero.** If a bag is recounted twice with a poll and no notes, its money
  leaves the deposit. Unless it has a slip, the log is then ok, and the table keeps no trace of it.
- **A recount clears a fault that concerned an earlier bag's held note.** A jam or a fault is listed
  under the open bag. If the note was the last bag's, and the open one is then recounted, the log can be
  ok, though the bag whose note was tampered with was never checked.
- **A note that's held through a restart can put the next bag over, with no warning.** If the restart
  shows before the `bag` line and the note is stacked after it, it's credited to the new bag. Only the
  bag that's short is in doubt.
- **A comment with no line feed swallows the next line,** and so does one that ends in CR alone. If that's
  a `bag` line, two tills are counted as one. If it's a `recount` line, a bag that's fed twice is totaled
  twice. Only a slip can show either, and a `declared` line can be swallowed too.
- **A price that the host changes goes unnoticed until it asks again.** After a new id (header 158), the
  channel's notes keep their old price, in a bag that's ok. Once the host asks, the channel has two
  values, and all of its notes are in no total.
- **The table doesn't say why a count is in doubt.** Read the report for that.
- **A spreadsheet may show the `'` before a name.** There's no byte-order mark, so import the table as
  UTF-8, and split it at commas only.
- **An id or a scale that may be late is dropped.** If the host gets no answer about a channel and goes
  on to the next without asking again, the rest of that run of ids is dropped, and their notes are in no
  total. An unanswered request for a scale, the serial number or the comms revision does the same to the
  scales that follow it.
- **Noise leaves a request unanswered.** One stray byte, a damaged echo or an answer that's cut short
  costs that same run of ids or scales, even if the real answer comes straight after it. A host that asks
  again still learns its prices.
- **Answers that differ are all dropped, even the right one.** So is an answer that follows a "busy". An
  id or a scale then costs its run, as above. A poll's events wait for the next reply, so some may be
  missing by then, or put two bags in doubt. A reset is listed as unanswered, unless a reply shows it.
- **A late answer is still believed if no different good one follows it** before the host's next frame,
  and it isn't known to be overdue. So the real answer has to be lost, damaged or late too. It isn't known
  to be overdue if its request was damaged, was for anything but an id, a scale, the serial number or the
  comms revision, or was taken to be answered by a "busy" or by another late answer. If it has the size
  of an id or a scale, notes can get the wrong price in a bag that's ok. If it has the size of a poll's
  reply, notes can be credited twice, or go to the next bag with no warning.
- **Noise with exactly an answer's size stands for that answer,** as a scale request's echo does if a
  stray byte joins it on one line. If the real answer is late, it can then pass for the next request's,
  and give notes the wrong price in a bag that's ok.
- **A silence of fewer than 50 polls isn't listed,** and nor is one before the log's first good reply. A
  whole turn of 255 events can hide in one if more than five come between polls, if polls are damaged or
  left out of the log, or if the reply before it was late, when 49 polls of five events are enough. If
  the lists then agree, up to 255 notes for each turn are lost from a bag that's ok, or the number
  missing is too low.
- **A reply that carries on across a confirmed reset earns no credit,** since the reset may be slow. If
  it wasn't, and like notes were stacked before the next poll, up to five are listed but not credited,
  in a bag that's CHECK. To lose none, poll straight after a reset.
- **Any other reply after a confirmed reset is taken to follow the restart.** If the reset was slow, the
  number missing can be wrong. If it's also the log's first reply, notes from before the log are
  credited, though an earlier log may have credited them too.
- **A restart can go unseen** if it happens by itself, after a slow reset, or by a request that's damaged
  in the log, and before the next poll the counter gets back to its old count or beyond, with a list
  that fits the old one. Any restart fits if the count was 0, or a reset was just confirmed. That can
  leave notes uncredited with no warning, make the number missing too low, or put a held note in the
  wrong bag. It can't credit a note twice.
- **An unseen restart can empty a bag that never got a good reply.** If its polls all go unanswered and
  the counter is switched off and on, the next reply may show nothing. The bag is then ok with no notes,
  or short by its whole slip with no `(count in doubt)`.
