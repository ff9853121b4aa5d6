#!/bin/sh
# Runs the built program on 100,000 bags with the largest slip, each counted again long after, and
# then on 100,000 more recounts of one of them. Each count has one $5 note.
set -eu

awk 'function stack_note(  event_count, line, sum, event) {
  event_count = notes == 0 ? 0 : (notes - 1) % 255 + 1
  line = sprintf("< 01 0B 28 00 %02X", event_count)
  sum = 1 + 11 + 40 + event_count
  for (event = notes; event > notes - 5; event--) {
    line = line (event > 0 ? " 01 00" : " 00 00")
    sum += (event > 0)
  }
  printf "> 28 00 01 9F 38\n%s %02X\n", line, (256 - sum % 256) % 256
  notes++
}
BEGIN {
  print "> 28 01 01 9D 01 38\n< 01 07 28 00 55 53 30 30 30 35 41 22"
  print "> 28 02 01 9C 55 53 91\n< 01 03 28 00 64 00 02 6E"
  stack_note()  # The first reply shows none.
  for (n = 0; n < 100000; n++) { print "bag " n "\ndeclared US 999,999,999.99"; stack_note() }
  for (n = 0; n < 100000; n++) { print "recount " n; stack_note() }
  for (n = 0; n < 100000; n++) { print "recount 0"; stack_note() }
}' > log

start=$(date +%s)
code=0
"$PROGRAM" log > out || code=$?
echo "300,000 counts took $(( $(date +%s) - start )) s"
[ "$code" = 1 ]
[ "$(grep -c ': replaced at line ' out)" = 200000 ]
[ "$(tail -n 2 out)" = '  Total    x 100000  US 500,000.00
  Declared US 99,999,999,999,000.00: over US 0.00, short US 99,999,999,499,000.00, undeclared US 0.00' ]

code=0
"$PROGRAM" --csv log > out || code=$?
[ "$code" = 1 ]
[ "$(wc -l < out)" -eq 100001 ]
[ "$(grep -c '^[0-9]*,US,1,5.00,999999999.99,short 999999994.99$' out)" = 100000 ]
[ "$(tail -n 1 out | cut -d , -f 1)" = 0 ]
