#!/bin/sh
# Runs the built program on a million polls, which is over two days at five polls a second.
# A $5 note is held at one poll and stacked at the next, and a bag has 50 notes.
set -eu

awk 'BEGIN {
  print "> 28 01 01 9D 01 38\n< 01 07 28 00 55 53 30 30 30 35 41 22"
  print "> 28 02 01 9C 55 53 91\n< 01 03 28 00 64 00 02 6E"
  for (n = 0; n <= 1000000; n++) {
    if (n % 100 == 1) print "bag " n
    event_count = n == 0 ? 0 : (n - 1) % 255 + 1
    line = sprintf("< 01 0B 28 00 %02X", event_count)
    sum = 1 + 11 + 40 + event_count
    for (event = n; event > n - 5; event--) {
      channel = event > 0 ? 1 : 0
      code = event > 0 ? event % 2 : 0
      line = line " 0" channel " 0" code
      sum += channel + code
    }
    printf "> 28 00 01 9F 38\n%s %02X\n", line, (256 - sum % 256) % 256
  }
}' > log

start=$(date +%s)
"$PROGRAM" log > out
echo "A million polls took $(( $(date +%s) - start )) s"
[ "$(grep -cx '  Total    x 50  US 250.00' out)" = 10000 ]
[ "$(tail -n 1 out)" = '  Total    x 500000  US 2,500,000.00' ]

"$PROGRAM" --csv log > out
[ "$(wc -l < out)" -eq 10001 ]
[ "$(grep -cx '[0-9]*,US,50,250.00,,' out)" = 10000 ]

# A turn is held back until it ends. This one has a million replies, and only the last differs.
awk 'BEGIN {
  poll = "> 28 00 01 9F 38"
  idle = "< 01 0B 28 00 00 00 00 00 00 00 00 00 00 00 00 CC"
  print poll "\n" idle "\n" poll
  for (n = 1; n < 1000000; n++) print "< 01 0B 28 00 01 01 00 00 00 00 00 00 00 00 00 CA"
  print idle "\n" poll "\n" idle
}' > log

"$PROGRAM" log > out
[ "$(grep -c 'a frame was skipped' out)" = 1000000 ]
[ "$(tail -n 1 out)" = '  No notes credited' ]
