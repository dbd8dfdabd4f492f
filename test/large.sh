#!/bin/sh
# Pipes a dump of about 240 MB through the built program, $PROGRAM, and checks every row.
set -eu
export LC_ALL=C

rows() { seq 1 "$1" | sed "s/.*/(&,'a;b),(c \\\\' -- d',-1.5)/"; }

dump() {
  printf 'SET mode = fast;\nDELIMITER $$\nINSERT INTO parts VALUES\n'
  rows 6000000 | sed '$!s/$/,/'
  printf '$$\nBEGIN$$\nINSERT INTO log VALUES\n'
  rows 1000000 | sed '$!s/$/,/'
  printf '$$\nCOMMIT$$\n'
}

dump | tee dump.sql | "$PROGRAM" - parts --size 16M

# A large file is read in another way, and with one core there's no thread for the reader.
"$PROGRAM" dump.sql from_file --size 16M
diff -r parts from_file
rm -r from_file
STET_CORES=1 "$PROGRAM" dump.sql one_core --size 16M
diff -r parts one_core
rm -r one_core

# The transaction has about 34 MB, so it has to move out of the part that it begins in.
"$PROGRAM" dump.sql limited --limit 40M
STET_CORES=1 "$PROGRAM" - one_core --limit 40M < dump.sql
diff -r limited one_core
rm -r one_core

# Only a pipe is read as a stream. A redirected file is read as a named one is.
cat dump.sql | STET_CORES=1 "$PROGRAM" - piped --limit 40M
diff -r limited piped
rm -r piped dump.sql

expected=$({ rows 6000000; rows 1000000; } | cksum)
actual=$(cat parts/* | grep '^(' | sed 's/[,$]*$//' | cksum)
[ "$actual" = "$expected" ]
[ "$(cat limited/* | grep '^(' | sed 's/[,$]*$//' | cksum)" = "$expected" ]
[ -z "$(find limited -type f -size +$((40 * 1024 * 1024))c)" ]

# The transaction is larger than the target, and is all in the last part.
last=$(ls parts/* | tail -n 1)
[ "$(grep -cE '^(BEGIN|COMMIT)' "$last")" = 2 ]

for part in parts/*; do
  [ "$(head -n 3 "$part")" = "$(printf 'SET mode = fast;\nDELIMITER $$\nINSERT INTO parts VALUES')" ]
  if [ "$part" != "$last" ]; then
    extra=$(($(wc -c < "$part") - 16 * 1024 * 1024))
    [ "$extra" -ge 0 ]
    [ "$extra" -lt 200 ]
  fi
done
