# notecount

Reads a banknote counter's saved serial exchange (ccTalk), and prints the deposit total for each till
bag, with jams and uncertain stretches listed.

    stet build
    tmp/main examples/morning.log

    Outside any bag: ok
      No notes credited
      remark  lines 1-12  the first reply shows earlier events

    Bag Till 1 (line 14): ok
      US 5.00   x 1   US 5.00
      US 20.00  x 2  US 40.00
      Total     x 3  US 45.00
      1 returned, 0 rejected
      remark  line 27  a frame was skipped: its checksum is wrong

    Bag Till 2 (line 31): CHECK
      US 5.00   x 2  US 10.00
      US 10.00  x 1  US 10.00
      US 20.00  x 2  US 40.00
      Total     x 5  US 60.00
      jam        line 34      a note jammed in the transport
      uncertain  lines 36-39  3 events missing, value unknown
      uncertain  lines 39-42  the device restarted, which erases any events not yet polled

    Whole log: CHECK
      US 5.00   x 3   US 15.00
      US 10.00  x 1   US 10.00
      US 20.00  x 4   US 80.00
      Total     x 8  US 105.00

Give `-` to read standard input, `--address N` if the counter isn't at address 40, and `--crc` if its
frames have a CRC-16 in place of the simple checksum. Encrypted ccTalk isn't read.

It exits with 0 if every bag is ok, 1 if something is marked CHECK, 2 if the log or the options can't
be used, and 3 if the report couldn't be written.

## The log

    # A comment. Each frame is in hex, after > if the host sent it, or < if it was received.
    > 28 00 01 9F 38
    < 01 0B 28 00 00 00 00 00 00 00 00 00 00 00 00 CC
    bag Till 1
    > 28 00 01 9F 38
    < 01 0B 28 00 02 03 00 03 01 00 00 00 00 00 00 C3

A `bag` line begins a bag, which lasts until the next. Poll once before the first, since events that
are already in the log's first reply aren't credited.

Notes come from the polls (header 159), and restarts from those and from resets (1). A channel's
value comes from its bill id (157) and its country's scaling factor (156), anywhere in the log. The
few lines above have neither, so they report one stacked note of channel 3, in no total.

## What's proved

- A frame is accepted exactly when its length and checksum are right. The CRC's arithmetic is only
  tested.
- A reply earns one credit for each of its new events that says a note was stacked. Nothing else earns
  one, no credit is taken back, and a reply that repeats the last earns none, unless a reset came
  between them.
- A channel's price is exactly what every answer about it says, in whole cents with no rounding.
  Reading those answers, and that a price is found when it should be, are only tested.

These are proved of any two replies from a device that empties its list when it restarts:

- If it didn't restart, no event is new twice, however long the wait.
- If it didn't restart, and fewer than 255 events went by, each one is new or counted as missing. The
  exception is a count that wraps to a list which a restart could have left. That's taken for a
  restart.
- If a restart made the count fall, and at most 255 events followed, it's never taken for a plain
  wraparound. With fewer than five events since, it's called a restart. Otherwise it's called a
  restart or a wraparound, and has the number missing for each.

## What's only tested

Reading the log's lines, pairing replies with requests, which bag a note goes to, adding up, and all
that the report lists and prints. Generated days on a simulated counter check these together. A
million polls take under a second.

## What no reply can show

These can leave notes uncredited with no warning, or make the number missing too low. Neither can
credit a note twice.

- The count makes a whole turn of 255 events between two polls, and the lists happen to agree.
- The device restarts by itself, and before the next poll it gets back to its old count or beyond,
  with a list that fits the old one.
