# notecount

notecount is for the clerk in a cash office. It reads what a banknote counter said while the till bags
were fed through it, and prints each bag's total, with any jam or uncertain stretch listed. If a bag has
a till slip, it says whether the bag is over or short.

The counter is wired to a computer, the *host*, which keeps asking it what has happened. That request is
a *poll*. The *log* is a text file of all that the two said, to which the clerk adds a line as each bag
begins.

## To get a right total

1. Before the first bag, have the host poll once. Notes that are already in the log's first reply aren't
   credited. If the host resets the counter as it starts, that belongs before the first bag too.
2. Have the host ask the counter what its notes are worth, and ask again if it gets no answer. A note
   with no known value is in no total.
3. Before you feed a bag, add a line such as `bag Till 1`. If you feed it again, add `recount Till 1`.
4. Keep the host polling, at least after every second note, and straight after any reset.
5. **Wait for a poll after each bag's last note.** Otherwise its last notes go to the next bag, with no
   warning.
6. Run notecount on the log, and look into each bag that it marks CHECK.

Nothing has been tried on a real counter, so check a known deposit first.

## Running it

Build it with `stet build`, and then give it a log.

    $ tmp/main examples/morning.log
    Outside any bag: ok
      No notes credited
      remark  lines 1-12  the first reply shows earlier events

    Bag Till 1 (line 14): ok
      US 5.00   x 1   US 5.00
      US 20.00  x 2  US 40.00
      Total     x 3  US 45.00
      1 returned, 0 rejected
      remark  line 27  a frame was skipped: its checksum is wrong

    Bag Till 2 (line 31): CHECK
      US 5.00   x 2  US 10.00
      US 10.00  x 1  US 10.00
      US 20.00  x 2  US 40.00
      Total     x 5  US 60.00
      jam        line 34      a note jammed in the transport
      uncertain  lines 36-39  3 events missing, value unknown
      uncertain  lines 39-42  the device restarted, which erases any events not yet polled

    Whole log: CHECK
      US 5.00   x 3   US 15.00
      US 10.00  x 1   US 10.00
      US 20.00  x 4   US 80.00
      Total     x 8  US 105.00

A bag is marked CHECK if it's over, short or *in doubt*. It's in doubt if it has a jam, a fault, an
uncertain stretch or a note of unknown value. A remark needs no check. Each country has its own total.

Give `-` to read standard input, `--address N` if the counter isn't at address 40, and `--crc` if it
uses a CRC-16 in place of the simple checksum. The command exits with 0 if every bag is ok, 1 if
something is marked CHECK, 2 if the log or the options can't be used, and 3 if the report couldn't be
written.

## The log

The two machines speak ccTalk. Each message is a *frame*, written in hex after `>` if the host sent it,
or after `<` if it was received. A frame is *good* if its length and checksum are right, and a damaged
one is skipped with a remark. These lines are from examples/morning.log.

    bag Till 1
    # A $20 is held, and then stacked.
    > 28 00 01 9F 38
    < 01 0B 28 00 FA 03 01 00 0A 00 0C 00 0B 00 0A A3
    > 28 00 01 9F 38
    < 01 0B 28 00 FB 03 00 03 01 00 0A 00 0C 00 0B A9

An *event* is something that the counter does. It usually *holds* a note while it checks it, and then
*stacks* it or returns it, which makes two events. A note is *credited*, or added to its bag, once it's
stacked. The *reply* to a poll (header 159) lists the five latest events, and gives the *event count*,
which wraps from 255 to 1. If more than five events go by between replies, the rest are *missing*. The
event count goes back to 0 when the counter *restarts*, which it does after a power cut or when the host
asks for a *reset* (header 1). A reset is *confirmed* once the counter answers it.

An event names a note by a number, its *channel*. A channel's price comes from two answers, which may be
anywhere in the log. One is its *id* (header 157), such as US0020A, and the other is its country's
*scale* (header 156). If the counter gives two values for either, those notes are in no total.

A `bag` line begins a new bag, even if its name was used before. Whatever comes before the first is
"Outside any bag", and is part of the whole log's total.

## Slips and recounts

A line such as `declared US 1,250.00`, anywhere in a bag, gives its slip for one country. The commas or
the cents may be left out. In this example, Till 1 comes out short and is fed again.

    $ tmp/main examples/slips.log
    Bag Till 1 (line 8): replaced at line 16
      US 20.00  x 1  US 20.00
      Total     x 1  US 20.00
      Declared US 40.00: short US 20.00

    Bag Deli, late shift (line 12): CHECK
      US 20.00  x 1  US 20.00
      Total     x 1  US 20.00
      Declared US 25.00: short US 5.00

    Recount Till 1 (line 16): ok
      US 20.00  x 2  US 40.00
      Total     x 2  US 40.00
      Declared US 40.00: balanced

    Whole log: CHECK
      US 20.00  x 3  US 60.00
      Total     x 3  US 60.00
      Declared US 65.00: over US 0.00, short US 5.00, undeclared US 0.00

One till's over never cancels another's short, and "undeclared" is the money that has no slip. The
`Declared` rows of a bag in doubt end with `(count in doubt)`, and then so do the whole log's.

A *count* is one pass of a bag through the counter. A `recount` line begins a fresh count of the latest
bag with exactly that name. It inherits the slip, which its own `declared` lines correct. The count that
it replaces is still printed, but is left out of the whole log and the exit code. Every other count
*stands*. A total below the bag's highest is a *shortfall*, and is uncertain until two counts running
agree on it.

## The table for a spreadsheet

    $ tmp/main --csv examples/slips.log
    bag,country,notes,counted,declared,result
    "Deli, late shift",US,1,20.00,25.00,short 5.00
    Till 1,US,2,40.00,40.00,balanced

Each count that stands gets a row for each country. With no slip, `declared` is empty, and `result` has
only the warning `(count in doubt)`, if that applies. A name that begins with `=`, `+`, `-` or `@` gets
a `'` before it, so that a spreadsheet won't run it.

The exit codes are the report's. The table has no place for missing events, or for a *silence*, which is
50 or more polls with no good reply. So those go to standard error, as the last line here does.

    $ tmp/main --csv examples/morning.log
    bag,country,notes,counted,declared,result
    Till 1,US,3,45.00,,
    Till 2,US,5,60.00,,(count in doubt)
    notecount: Bag Till 2 (line 31): lines 36-39: 3 events missing, value unknown

## What's proved

The compiler proves these for every input, and `stet prove --list-claims` gives their exact terms. To
*list* something is to record it under a count. Printing it, or any figure, is only tested.

**Answers.** An answer doesn't say what it's for, and with `--crc` it doesn't say who sent it. So it's
paired with the request before it, and nothing proves that it really answers that one. *Noise* is a
damaged line that doesn't have the size of the answer that was asked for. An answer is *overdue* if the
host goes on after hearing nothing, noise first, or answers that differ. A refusal, such as "busy", is
an answer too, but tells us nothing.

- An answer is used only if it's a good frame, is the first thing heard after a good request, and fits
  that request. Without `--crc`, it also has to come from the counter's address. It isn't used if a
  different one follows before the host's next frame.
- Every answer that passes those tests is used, except for an id or a scale while another is overdue.
- No id or scale is kept that could be an overdue answer about another channel or country. Nor is a
  scale that could be the counter's overdue serial number or comms revision, which have the same size.

**Money.** These hold for the answers that were used.

- A reply earns one credit for each new event that says a note was stacked. Nothing else earns one.
- A channel has a price exactly when it has one value and one scale, and those come to whole cents.
- Each credited note is in exactly one count, whose total is the sum of its notes' prices.
- A count's over or short is the difference between its total and its slip.
- The whole log has exactly the notes of the counts that stand. Its total is declared, plus over, less
  short, plus undeclared.
- Each new jam is listed. A count is in doubt exactly when it lists a jam, a fault or an uncertain
  stretch, or has a shortfall or a note with no price.
- Once it has printed, the command exits with 1 exactly when a count that stands is over, short or in
  doubt.
- The table has a row for every bag, with the figures and the doubt of its count that stands. For each
  country, its `counted` column adds up to the whole log's total.

**A whole day.** These assume that whatever is read as a reply is the counter's true event count and
list, and that it empties its list when it restarts (src/day_model.stet). A reset is *slow* if the
counter confirms it, but restarts later or never. Counting begins at the log's first reply or confirmed
reset. The proof runs the real code in a loop of its own, in src/ledger_proofs.stet.

- No channel is credited with more notes than the replies showed stacked, counting each note once,
  however slow a reset is.
- Each of those notes is credited, if no reset is slow, the counter never restarts after counting
  begins, and under 255 events go by between replies. If also no count lists a jam, a fault or an
  uncertain stretch, no note is missed between the start of counting and the last reply.
- If 6 to 254 events go by between two replies with no restart or reset, the exact number missing is
  listed. If the event count wrapped, that may be one of two numbers, or a restart may be listed in its
  place. After a confirmed reset that isn't slow, the number is listed, or else that the reply
  contradicts the last.
- If 255 or more go by with no restart or reset, a silence is listed. That needs the log to show a poll
  at least every five events, and no event to come between a reply and the poll before it.
- Each confirmed reset in a bag, or after counting begins, is listed as a restart. Any other restart
  that makes the event count fall is never taken for a plain wraparound, if a reply comes within 254
  events.

## What's only tested

- Tests cover the CRC's arithmetic, the options, and splitting and numbering the lines. They cover the
  `bag`, `recount` and `declared` lines too, including which amounts a slip has or inherits.
- They cover which good answers end the wait for an overdue one, and when a refusal or a damaged answer
  leaves one overdue.
- They cover which count a note goes to, and which earlier counts share a doubt when a poll had no good
  reply.
- They check that a bag with no trouble lists nothing, and that notes are still credited after a
  restart.
- They cover faults, lost or held notes, unanswered resets, a log that ends without a reply, and
  returned and rejected notes.
- They cover the words, order and layout of all that's printed, and run the examples on this page.

Generated days on simulated counters check most of these together, against what really happened. Scripts
run a million polls and 300,000 counts, which each take under a second. Arithmetic and indexes that the
compiler can't prove safe are checked as the program runs. To check a change, run
`stet prove --thorough`, and then `stet test --thorough --scripts`.

## Limits, and what each costs

### The log

- **It reads only unencrypted ccTalk, in the form above.** Any other capture has to be converted, and
  given its `bag` lines.
- **A log is one capture, in order.** Two captures that overlap credit the shared notes twice, and only
  the bag at the join is CHECK.
- **A comment swallows the next line if it has no line feed,** or ends in CR alone. If that's a `bag`
  line, two tills are counted as one. If it's a `recount` line, a bag that's fed twice is totaled twice.
  Only a slip can show either, and a `declared` line can be swallowed too.
- **A price that the host changes goes unnoticed until it asks again.** After a new id (header 158), the
  channel's notes keep their old price, in a bag that's ok. Once the host asks, the channel has two
  values, and all of its notes are in no total.

### Bags and recounts

- **A note can go to the next count with no warning.** A count's last notes do if no poll ends it. If
  the next is its recount, they're in that twice, and only a slip can show it. A note that's held
  through a restart does too, if the restart shows before the `bag` line and the note is stacked after
  it. The new bag is then over, and only the one that's short is in doubt.
- **A recount is compared on priced totals only.** If a note with no price has gone, the recount can be
  ok, and that note shows only under the replaced count. Two empty recounts, each with a poll, agree on
  zero, and the bag's money leaves the deposit. Unless it has a slip, the log is then ok, and the table
  keeps no trace of it.
- **A recount clears a fault that concerned an earlier bag's held note.** A jam or a fault is listed
  under the open bag. If that one is then recounted, the log can be ok, though the bag whose note was
  tampered with was never checked.

### Late answers and noise

- **An answer that may be late is dropped, even if it's the right one.** That goes for answers that
  differ, and for one that follows a "busy" or noise, such as a stray byte, a damaged echo or an answer
  that's cut short. The request then counts as unanswered, and that has a cost.
  - If it was for an id, and the host goes on without asking again, the rest of that run of ids is
    dropped, and their notes are in no total. An unanswered request for a scale, the serial number
    (header 242) or the comms revision (4) does the same to the scales that follow. A host that asks
    again still learns its prices.
  - A poll's events wait for the next reply, so some may be missing by then, or put two bags in doubt.
  - A reset is listed as unanswered, unless a reply shows it.
- **A late answer is believed if it isn't known to be overdue,** and no different good one follows it
  before the host's next frame. So the real answer has to be lost, damaged or late too. If it has the
  size of an id or a scale, notes can get the wrong price in a bag that's ok. If it has the size of a
  reply, notes can be credited twice, or go to the next bag with no warning. It isn't known to be
  overdue in these cases.
  - Its request was damaged, or was for anything but an id, a scale, the serial number or the comms
    revision.
  - Its request was taken to be answered by a "busy", or by another late answer, as when answers are two
    requests late.
  - A stray line had exactly the answer's size, and so stood for it. A scale request's echo has that
    size if a stray byte joins it on one line.

### Silences and restarts

- **Fewer than 50 unanswered polls aren't listed,** and nor are any before the log's first good reply. A
  whole turn of 255 events can hide among them if more than five come between polls, if polls are
  damaged or left out of the log, or if the reply before them was late, when 49 polls of five events are
  enough. If the lists then agree, up to 255 notes for each turn are lost from a bag that's ok, or the
  number missing is too low.
- **The counter is taken to empty its list when it restarts,** and a plain wraparound is ok. If it keeps
  its list, a restart near an event count of 255, in a run of like notes, passes for a wraparound. That
  credits up to four notes twice in a bag that's ok.
- **The log doesn't show whether a reset was slow.** So a reply that repeats the last across a confirmed
  reset, or adds up to four events to it, earns no credit. If the reset wasn't slow, and like notes were
  stacked before the next poll, up to five are listed but not credited, in a bag that's CHECK. Any other
  reply is taken to follow the restart, so if the reset was slow, the number missing can be wrong. If
  that's also the log's first reply, notes from before the log are credited, though an earlier log may
  have credited them too.
- **A restart can go unseen** if it happens by itself, after a slow reset, or by a request that's
  damaged in the log. Before the next poll, the counter has to get back to its old event count or
  beyond, with a list that fits the old one. Any restart fits if the event count was 0, or a reset was
  just confirmed. That can leave notes uncredited with no warning, make the number missing too low, or
  put a held note in the wrong bag, but it can't credit a note twice. If none of a bag's polls was
  answered, and the counter is then switched off and on, the bag can be ok with no notes, or short by
  its whole slip with no `(count in doubt)`.

### The table

- **The table doesn't say why a count is in doubt.** Read the report for that.
- **A spreadsheet may show the `'` before a name.** There's no byte-order mark, so import the table as
  UTF-8, and split it at commas only.
