# Reviews

## 2027-01-08, of 39df086
**I found no bug.**

### What I tried
- 60,000 runs on dumps that were built with their places known, with any mix of `--size`, `--limit` and
  `--label`, from files and pipes, on one core and on four. Strings and comments ran to 5 MB. Every part,
  label, closing message and refusal for size was as README.md and the ticket say.
- About 80 dumps by hand: keywords as names, odd terminators, line ends, bytes outside ASCII, and
  settings and headers at 1 MiB and a byte over. Parts split again, and a dump joined to itself.
- A part of over 4 GiB, a label past line 2^32, a million parts, and 15 shapes of dump that were meant to
  be slow. The slowest took under 5 s for 128 MiB.
- Links, odd names and folders that are taken. Pipes that drip or stall for two minutes, a connection that's
  reset, signals, failed writes, two runs at once, and a dump that's changed or replaced during a run.

### For the owner to decide
README.md or NOTES.md allows each of these, or leaves it open. In the first five the run succeeds, with no
warning.

1. **A dump that isn't whole can pass for whole.** If an export dies between statements, as in
   `(echo 'a;'; exit 1) | dump-split - parts`, there's a finished folder. With `dump-split - parts < dump.sql`,
   a statement that was added to the file during the run was left out, though the same run fails if the
   file is named. Should a file on standard input be checked too? An edit that keeps the file's size and
   time passes either way.
2. **Two unquoted names can lose a setting.** With `--size 1`,
   `SELECT begin FROM t; SET a = 2; SELECT end FROM t; CALL x();` has `CALL x();` alone as its second part,
   without `SET a = 2`. The names `a$begin` and `a$end` do that too, and README.md doesn't say that `$`
   ends a word. Should such a dump be refused?
3. **Only SET, USE and the terminator reach later parts.** In
   `CREATE TEMPORARY TABLE t (a INT); INSERT INTO t VALUES (1),(2);` the rows go to parts that have no such
   table. `LOCK TABLES` is left behind too, and so is a setting in a comment, as in
   `/*!40101 SET NAMES utf8 */;`. After `SET a = 1; RESET a;`, later parts set `a` again. Do real dumps have
   any of these?
4. **`--limit 1MB` is 1,048,576 bytes.** It gave a part of 1,048,564, which a system that means 1,000,000
   would reject. README.md says that K is 1,024, but not that KB and MB are taken to mean K and M.
5. **Some dumps aren't divided where they could be.** `INSERT INTO t$1 VALUES (1),(2);` is kept whole, as
   it is with `[t]` or `a . b` for its table. If lines end with carriage returns alone, all that follows
   the first `--` is one comment. Without `--limit`, only the closing message shows a part that's too large.
6. **Some names are refused that README.md seems to allow.** A SET's name needs no quotes, yet
   `CREATE PROCEDURE p() BEGIN DECLARE CONTINUE HANDLER FOR NOT FOUND SET end = 1; END;` is refused at its
   last END, which "has no BEGIN or CASE". The same SET after THEN is accepted. I don't count that as a
   bug, since the language doesn't define handlers. `SET über = 1;` is refused too, though `SET größe = 1;`
   and `USE über;` aren't.
7. **A label counts toward `--limit`,** which is NOTES.md's open question. `a;\nCALL b();\n` has 13 bytes, and
   is refused under `--label --limit 50`. That keeps the limit hard, so I'd leave it.
