#!/bin/sh
# Tests the built program, $PROGRAM, on a real disk. It runs in an empty folder.
set -eu

expect_exit() {
  expected_code=$1
  shift
  code=0
  "$@" > out 2> err || code=$?
  if [ "$code" != "$expected_code" ]; then
    echo "$*: expected exit code $expected_code, but got $code: $(cat err)"
    exit 1
  fi
}

printf 'drop a;\ndrop ";";\ndrop c;\n' > dump

# An empty folder will do, but not one that has anything in it.
mkdir parts
expect_exit 0 "$PROGRAM" dump parts --size 1
expect_exit 3 "$PROGRAM" dump parts
[ "$(ls -A parts | wc -l)" = 3 ]
cat parts/* | cmp - dump

cat dump | expect_exit 0 "$PROGRAM" - piped --size 1
diff -r parts piped

# What has already been read of a file on standard input isn't read again.
printf 'a;\nb;\n' > begun
{ dd bs=3 count=1 > first 2> err; expect_exit 0 "$PROGRAM" - rest; } < begun
printf 'b;\n' | cmp - rest/part-000001.sql

# A refused dump leaves nothing behind, not even a hidden folder.
mkdir place
head -c 20 dump | expect_exit 1 "$PROGRAM" - place/parts --size 1
[ -z "$(ls -A place)" ]

# A failure doesn't wait for a dump that's still arriving.
mkfifo slow
exec 3<> slow
expect_exit 3 timeout 60 "$PROGRAM" - parts < slow
head -c 1000000 /dev/zero >&3 &
expect_exit 1 timeout 60 "$PROGRAM" slow place/parts
kill $! 2> err || true
exec 3>&-

expect_exit 2 "$PROGRAM" missing parts
expect_exit 2 "$PROGRAM" missing place/parts
expect_exit 0 "$PROGRAM" --help
grep -q usage out
grep -q -e --limit out
grep -q -e --label out
grep -q 'powers of 1,000' out
grep -q 'powers of 1,024' out
