# Reviews

## 2027-01-07, at 7fb1676

I found two bugs. Both need a late answer on the bus, and neither is in slips, recounts or the table.

I ran the built program on 3,000 generated days against a model of my own, as a report and as a table,
with both checksums, wraparounds, resets, slips and recounts. All agreed. I also tried odd names and
amounts, CR LF and a byte-order mark, a log cut at every byte, one given twice, a link, a pipe, the
program's own output, a full disk, a 50 MB line, and late, noisy and other devices' frames. Logs of
500,000 notes, 200,000 recounts or 200,000 silent bags each took under a second.

### Bug 1: after line noise, a late id or scale gives a wrong total in a bag that's ok

The host asks about channel 1, hears one stray byte, and asks about channel 2. Both answers then come:
$5 for channel 1, and $20 for channel 2. One $20 is stacked.

    > 28 01 01 9D 01 38
    < FF
    > 28 01 01 9D 02 37
    < 01 07 28 00 55 53 30 30 30 35 41 22
    < 01 07 28 00 55 53 30 30 32 30 41 25
    > 28 02 01 9C 55 53 91
    < 01 03 28 00 64 00 02 6E
    > 28 00 01 9F 38
    < 01 0B 28 00 00 00 00 00 00 00 00 00 00 00 00 CC
    bag Till 1
    > 28 00 01 9F 38
    < 01 0B 28 00 02 02 00 02 01 00 00 00 00 00 00 C5

**Right:** US 20.00, or else CHECK with the note in no total, as it is without line 2. NOTES.md says
that a note is worth exactly what the device said (rule 3), and that an id which may be a late answer
about another channel is skipped. The accepted limit is for other requests and damaged ones, and this
request is a good one for an id.

**Got:** `Bag Till 1 (line 10): ok`, with `Total x 1 US 5.00`, and exit code 0.

These go wrong in the same way, each in a bag that's ok:

- Line 2 is a damaged echo of the request, `< 28 01 01 9D 01 39`.
- The host asks for the serial number, hears `< FF`, and asks for the US scale. The serial number
  `E8 03 00` comes, and then the scale. A $20 is totaled as US 20,000.00.
- There's no noise, but answers are two requests late. The host polls, asks about channel 1, polls,
  gets the first poll's reply, asks about channel 2, and gets the other three answers in order. The $20
  is totaled as US 5.00.

### Bug 2: a late 11-byte answer to something else has a note credited twice

Run this with `--crc`. One $20 is stacked. The host polls a coin acceptor at address 2, and then the
counter. The coin acceptor answers late, on line 12, and the counter repeats its last reply.

    > 28 01 69 9D 03 DB
    < 01 07 18 00 55 53 30 30 32 30 41 25
    > 28 02 75 9C 55 53 71
    < 01 03 9B 00 64 00 02 CC
    > 28 00 31 9F 5D
    < 01 0B 9E 00 00 00 00 00 00 00 00 00 00 00 00 BF
    bag Till 1
    > 28 00 31 9F 5D
    < 01 0B F6 00 02 03 00 03 01 00 00 00 00 00 00 DE
    > 02 00 EB E5 C3
    > 28 00 31 9F 5D
    < 01 0B 9E 00 00 00 00 00 00 00 00 00 00 00 00 BF
    < 01 0B F6 00 02 03 00 03 01 00 00 00 00 00 00 DE
    > 28 00 31 9F 5D
    < 01 0B F6 00 02 03 00 03 01 00 00 00 00 00 00 DE

**Right:** US 20.00, as the same exchange gives with simple checksums. SPEC.md and rule 1 say that a
note is credited once. The owner accepted that a late answer to another request "may still mislead",
but the only cost that README.md gave was a wrong price, and rule 1 has no accepted limit.

**Got:** `Total x 2 US 40.00`, and a restart that never happened. The bag is CHECK, but its warning
says that events may have been erased, and not that the total may be too high. With simple checksums,
the counter's own late answer does the same if it has 11 bytes, as the software revision `NV9-V4.21.0`
(header 241) does.

### For the owner to decide

I saw each of these. They follow the written rules, but could hurt a clerk or a cashier.

- **The table hides a doubt about a bag with no slip.** A bag whose notes have no price gets
  `A,,0,0.00,,`, just as an empty one does. A jam, a restart, or a log that ends in 60 unanswered polls
  shows nowhere but in the exit code, not even on standard error. NOTES.md has this as an open question.
- **A bag named `=1+1` goes into the table as it is,** for the spreadsheet to run. That's open too.
- **A cashier can be called short with no warning, though a poll ended the bag.** One poll goes
  unanswered, its reply comes after the next, and that one's reply comes after the `bag` line with a
  last $20. The first till is `short US 20.00` and the second `over US 20.00`, and neither is in doubt.
  README.md gives this cost only for a bag that no poll ends.
- **Two empty recounts take a bag out of the deposit.** After a count of US 40.00, two recounts with a
  poll and no notes agree on zero. The log is ok, with exit code 0, and the table keeps no trace of it.
- **A late answer to another request can be any price.** A three-byte build code (header 192) made a
  $20 into US 339,220.00, in a bag that's ok. A late answer after a "busy", or a late acknowledgment of
  a damaged request, made it US 5.00.
- **A spare answer is only a remark** ("it follows no readable request"). Every log above that has a
  late answer shows one, so it could put the count in doubt.

The other limits in README.md cost what it says, and have been accepted. In a bag that's ok, I saw:

- a $40 bag recounted as US 60.00, when no poll ended its first count;
- a note with no price gone from a recount;
- 255 notes lost behind 49 unanswered polls, and one lost to an unseen restart;
- a note from before the log credited after a slow reset;
- two notes credited as five, on a counter that keeps its list when it restarts.

## 2027-01-07, at fb5339d

I found one more bug, which is rare and needs no late answer. The code hasn't changed since the review
above, and I didn't go over its two bugs again.

I looked at the start of a log, resets, and notes that are held as the bag changes. I ran 20,000 short
generated days, with both checksums, and compared each count that had no doubt with what was really
stacked. They had jams, returns, rejects, recounts, lost and damaged frames, a coin acceptor, resets,
restarts and long runs with no poll. The wrong ones that I read all came from a whole turn of the count
or an unseen restart. I also tried 255 countries in a bag, extreme scales, odd options and file names,
closed and full streams, and lines that are joined or end in CR alone. A million damaged frames, or
200,000 gaps, resets or overdue ids, each took under a second.

### Bug 3: after a reset, a reply that shows more events than its count leaves the bag ok

The host resets the counter at startup, and the reset is confirmed and isn't slow. Then 128 twenties are
held and stacked before the first good reply. That's 256 events, so the count has wrapped to 1. The
reply lists five events, of which three are stacked notes.

    > 28 01 01 9D 03 36
    < 01 07 28 00 55 53 30 30 32 30 41 25
    > 28 02 01 9C 55 53 91
    < 01 03 28 00 64 00 02 6E
    > 28 00 01 01 D6
    < 01 00 28 00 D7
    bag Till 1
    > 28 00 01 9F 38
    < 01 0B 28 00 01 03 00 03 01 03 00 03 01 03 00 BA

**Right:** CHECK, with the missing events or a contradiction listed. SPEC.md and rule 4 say that missing
events are reported. A restart empties the list, so one event can't have left five in it. README.md
accepts that a whole turn can hide only if the lists agree, and these don't. With a poll between the
reset and the `bag` line, the same reply is listed as a contradiction, with its three notes.

**Got:** `Bag Till 1 (line 7): ok`, with `Total x 1 US 20.00`, and exit code 0. The bag holds
US 2,560.00. Two of the stacked notes that the reply shows are neither credited nor listed.

- It's the same for 256 to 259 events, and if the host polled after every note and got no reply.
- With `declared US 2,560.00`, the till is `short US 2,540.00`, with no `(count in doubt)`. With `--csv`,
  nothing goes to standard error.
- After a reset in the middle of a log, it happens to the next bag, if no poll comes between the reset
  and its `bag` line, and fewer than 50 go unanswered.

### For the owner to decide

I saw each of these. None breaks a written rule, but each could hurt a clerk or a cashier.

- **A recount can clear a tampering alarm about another till's note.** Till 1's last $20 is held as
  Till 2 begins, and is then pulled backwards, tampered with and stacked. It's credited to Till 1, which
  is ok and balanced, and the faults are listed under Till 2. Once Till 2 is recounted, the whole log is
  ok, with exit code 0, though Till 1 was never checked.
- **A bag that never got a good reply can be ok, or short with no doubt.** Ten twenties are stacked in
  the log's first bag, its ten polls go unanswered, and the counter is switched off and on. The next
  bag's reply has a count of 0. The first is `short US 200.00` with nothing listed. This is the accepted
  unseen restart, but the log does show that the bag was never heard from.
- **A note that's held through a restart makes the next cashier over with no doubt,** if it's stacked
  after the `bag` line. Only the till that's short gets `(count in doubt)`.
- **A comment can swallow a `bag` or `recount` line,** if it has no line ending or ends in CR alone, as
  in `# jam clearedrecount Till 1`. A $20 bag that's fed twice is then US 40.00 and ok. A damaged frame
  with the same words in it is refused.
- **A price that the host changes isn't noticed.** After the counter confirms a new id of `US0100A` for
  channel 3 (header 158), its notes are still US 20.00, in a bag that's ok, unless the host asks again.
