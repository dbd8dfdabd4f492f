# Reviews

## 2027-01-08, of 39df086
**I found no bug.**

### What I tried
- 60,000 runs on dumps that were built with their places known, with any mix of `--size`, `--limit` and
  `--label`, from files and pipes, on one core and on four. Strings and comments ran to 5 MB. Every part,
  label, closing message and refusal for size was as README.md and the ticket say.
- About 80 dumps by hand: keywords as names, odd terminators, line ends, bytes outside ASCII, and
  settings and headers at 1 MiB and a byte over. Parts split again, and a dump joined to itself.
- A part of over 4 GiB, a label past line 2^32, a million parts, and 15 shapes of dump that were meant to
  be slow. The slowest took under 5 s for 128 MiB.
- Links, odd names and folders that are taken. Pipes that drip or stall for two minutes, a connection that's
  reset, signals, failed writes, two runs at once, and a dump that's changed or replaced during a run.

### For the owner to decide
README.md or NOTES.md allows each of these, or leaves it open. In the first five the run succeeds, with no
warning.

1. **A dump that isn't whole can pass for whole.** If an export dies between statements, as in
   `(echo 'a;'; exit 1) | dump-split - parts`, there's a finished folder. With `dump-split - parts < dump.sql`,
   a statement that was added to the file during the run was left out, though the same run fails if the
   file is named. Should a file on standard input be checked too? An edit that keeps the file's size and
   time passes either way.
2. **Two unquoted names can lose a setting.** With `--size 1`,
   `SELECT begin FROM t; SET a = 2; SELECT end FROM t; CALL x();` has `CALL x();` alone as its second part,
   without `SET a = 2`. The names `a$begin` and `a$end` do that too, and README.md doesn't say that `$`
   ends a word. Should such a dump be refused?
3. **Only SET, USE and the terminator reach later parts.** In
   `CREATE TEMPORARY TABLE t (a INT); INSERT INTO t VALUES (1),(2);` the rows go to parts that have no such
   table. `LOCK TABLES` is left behind too, and so is a setting in a comment, as in
   `/*!40101 SET NAMES utf8 */;`. After `SET a = 1; RESET a;`, later parts set `a` again. Do real dumps have
   any of these?
4. **`--limit 1MB` is 1,048,576 bytes.** It gave a part of 1,048,564, which a system that means 1,000,000
   would reject. README.md says that K is 1,024, but not that KB and MB are taken to mean K and M.
5. **Some dumps aren't divided where they could be.** `INSERT INTO t$1 VALUES (1),(2);` is kept whole, as
   it is with `[t]` or `a . b` for its table. If lines end with carriage returns alone, all that follows
   the first `--` is one comment. Without `--limit`, only the closing message shows a part that's too large.
6. **Some names are refused that README.md seems to allow.** A SET's name needs no quotes, yet
   `CREATE PROCEDURE p() BEGIN DECLARE CONTINUE HANDLER FOR NOT FOUND SET end = 1; END;` is refused at its
   last END, which "has no BEGIN or CASE". The same SET after THEN is accepted. I don't count that as a
   bug, since the language doesn't define handlers. `SET über = 1;` is refused too, though `SET größe = 1;`
   and `USE über;` aren't.
7. **A label counts toward `--limit`,** which is NOTES.md's open question. `a;\nCALL b();\n` has 13 bytes, and
   is refused under `--label --limit 50`. That keeps the limit hard, so I'd leave it.

## 2027-01-08, of ee108b0
This one looks where the review above didn't. **I found one bug,** which needs another program to touch the
unfinished parts. I found none in how a dump is split.

### The bug: the folder can appear without some of its parts, and the run succeeds
Clear away an earlier run's parts while a new run is going. The pause only makes the timing sure.

    (for i in 1 2; do yes 'CALL x();' | head -n 100000; sleep 2; done) | dump-split - parts --size 400K &
    sleep 1; find . -name 'part-*.sql' -delete; wait $!

- **The right answer** is exit code 3 and no folder. README.md says that "the folder appears with all of its
  parts or not at all", as does rule 6 of NOTES.md, and neither makes an exception for this. The run does fail
  that way if the whole hidden folder is removed.
- **The program** printed `Wrote 5 parts. The largest is part-000001.sql, with 409,600 bytes.` and exited with
  0. The folder had just parts 4 and 5, with 77,120 of the 200,000 statements.

It did the same with a named file of 400 MB and no options, and in smaller runs with `--limit`. A part that was
cut to 10 bytes during a run was also delivered as if whole. No program can rule out every such change, so the
owner may prefer to narrow the promise.

### What I tried
- 30,000 random dumps, of which 18,000 were refused, in 90,000 more runs that moved each across the edges of the
  reader's blocks, with any mix of options, from files and pipes. Nothing crashed or was left behind. A refusal
  for damage kept its place and reason, and its line always matched its byte. Each part of an accepted dump was
  itself accepted, and so were the parts joined together.
- Over 1,000 runs of the built program in which one system call failed or killed it, at each call in turn of 15
  kinds, and every limit on open files from 4 to 29. The folder was always right or absent, and a second run
  cleared what the first had left. If the very last sync fails, the exit code is 3 though the folder is whole.
- 54 paths for FOLDER, each with and without a scratch file. The folder taken, or its parent renamed, during a
  run. A rename fails the run with 3 if it then needs a scratch file.
- Standard input that's closed, a terminal, non-blocking or partly read, a failed write while the pipe stalls,
  files dated from 1901 to 2440, and about 30 ways to write the options.
- `--limit` with 90,000 settings in force, headers of 900 KB, and nesting millions deep. The slowest took 3.3 s
  for 61 MiB, and the most memory was 34 MiB.

### For the owner to decide
These follow the seven above. README.md or NOTES.md allows each, or leaves it open, and the run succeeds with no
warning. The dumps were split with `--size 1`.

8. **A dump in Shift-JIS can send statements to the wrong database.** There the second byte of `表` is a
   backslash. In `USE a; INSERT INTO t VALUES ('表'); USE b; INSERT INTO t VALUES ('it\'s'); CALL x();` the
   last part is `CALL x();` under `USE a`. NOTES.md rules out such encodings, but README.md doesn't mention
   them. Could a dump be in one?
9. **A private dump gives parts that others can read.** Under the usual umask, a dump with mode 600 gave parts
   with 644, in a new folder with 755. An empty folder with 750 keeps that mode but loses its group, so another
   group can read the parts. Should they be as private as the dump?
10. **A setting may mean more to the new system than it does here.**
    - After `USE a; BEGIN USE b; END;`, later parts are under `USE a`.
    - After `SET a = 1; BEGIN; SET a = 2; ROLLBACK;`, they're under `SET a = 2`.
    - After `SET a = 1; SET b = a; SET a = 2;`, they begin with `SET b = a`, before `a` is set.
    - In `USE a; DROP DATABASE a; CREATE DATABASE a;`, the third part uses `a` before creating it.
11. **A no-break space hides a setting.** It's part of a word, so `USE b;` with one for its space, as when
    pasted from a document, is an ordinary statement. Later parts stay under the earlier USE.
12. **Only BEGIN and START open a transaction.** `SAVEPOINT s; INSERT INTO t VALUES (1),(2); RELEASE s;`
    becomes four parts, and only the first has the savepoint.
