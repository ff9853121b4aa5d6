#!/bin/sh
# Checks the built program's output and exit codes, with real files and pipes.
set -eu

expect_exit() {
  expected=$1
  shift
  code=0
  "$@" > out 2> err || code=$?
  [ "$code" = "$expected" ] || { echo "$*: exited with $code, not $expected: $(cat err)"; exit 1; }
}

cat > log <<'END'
> 28 01 01 9D 01 38
< 01 07 28 00 55 53 30 30 30 35 41 22
> 28 02 01 9C 55 53 91
< 01 03 28 00 64 00 02 6E
> 28 00 01 9F 38
< 01 0B 28 00 00 00 00 00 00 00 00 00 00 00 00 CC
bag Till 1
> 28 00 01 9F 38
< 01 0B 28 00 01 01 00 00 00 00 00 00 00 00 00 CA
END

expect_exit 0 "$PROGRAM" log
grep -qx '  Total    x 1  US 5.00' out

# A log that's cut off inside its last reply credits nothing, and asks for a check.
expect_exit 1 sh -c 'sed "\$s/ CA//" log | "$PROGRAM" -'
grep -qx 'Bag Till 1 (line 7): CHECK' out
grep -qx '  No notes credited' out

expect_exit 2 "$PROGRAM" missing
expect_exit 2 "$PROGRAM" "$PROGRAM"
[ ! -s out ]

[ ! -c /dev/full ] || expect_exit 3 sh -c '"$PROGRAM" log > /dev/full'
[ ! -c /dev/full ] || expect_exit 3 sh -c '"$PROGRAM" --csv log > /dev/full'
