# dump-split

dump-split is for moving a database whose dump is too large for the new system to load at once. It
divides the dump into numbered parts that you load one after another. A part ends only between
statements or between the rows of an insert, and never inside a transaction. Each part begins with the
settings that were in force there, so it can be loaded in a new session.

## Splitting a dump
Build the command, and give it a dump, a new folder and a size for the parts:

    stet build -o tmp/dump-split
    tmp/dump-split demo/suppliers.sql tmp/parts --size 300

The second line prints:

    Wrote 3 parts. The largest is part-000002.sql, with 439 bytes.

The first part ends after the fourth row of an insert. So the second repeats the settings and the
insert's header, and goes on with the fifth row. `head -n 5 tmp/parts/part-000002.sql` prints:

    USE procurement;
    SET currency = 'EUR';
    INSERT INTO parts (id, name, price) VALUES
      (5, 'Valve),(ball', 42.10),
      (6, 'Pump', 310.00);

Load the parts in the order of their names. Before you move a real database, read [Limits](#limits),
since some dumps are split wrongly with no warning.

The whole command is `dump-split DUMP FOLDER [--size SIZE] [--limit SIZE] [--label]`. DUMP may be `-`
for standard input, and FOLDER has to be new or empty.

A part ends at the first place allowed once it has SIZE bytes of the dump, which is 64M by default. What
it repeats doesn't count. So a part is a little over SIZE, or a lot if a transaction, statement or row is
large. **If the new system has a hard limit, give it as `--limit`.**

In both options, KB, MB, GB, TB and PB are powers of 1,000, while K, Ki, KiB and the like are powers of
1,024. Either may be in upper or lower case. So `1MB` is 1,000,000 bytes, and `1M` is 1,048,576.

## Keeping every part under a size
With `--limit 1M`, no part's file has more than 1M. The limit counts all that a cut adds. At a part's
start, that's any label and the repeated settings, terminator and header. At its end, it's the terminator
after a row and any `DELIMITER ;`. Either of `--size` and `--limit` may be the larger, and with `--limit`
alone there's no target size, not even 64M.

A part ends where it would without the limit, if it fits there. Otherwise it ends at the last earlier
place where it fits. So a row, statement or transaction that would overflow moves whole to the next
part, which begins with the settings that were in force before it. Nothing is broken to make it fit.
If a part fits nowhere, the dump is refused. `tmp/dump-split demo/suppliers.sql tmp/small --limit 200`
prints:

    dump-split: line 18, byte 415: this needs a part of 237 bytes, which is over the limit

That's where the part's first statement or row is, or line 1, byte 1 for the first part, and the size
that it would have at its first place allowed. Damage is reported instead only if it's before that place.

Whatever may yet have to move is held back. Beyond 2 MiB it waits in a scratch file on FOLDER's disk,
which has no name and takes at most the limit.

## Finding a part's line in the dump
With `--label`, every part begins with a comment such as:

    -- part 7: line 4 here is line 52310 of the dump

The part's share of the dump begins on its line 4, after the label and the repeated settings, terminator
and header. So if the new system rejects line 104 of this part, mend line 52410 of the dump. A share
begins at a statement's first word, or just after the comma that was left out between two rows. Lines
are counted as in a refusal: every line feed ends one, even in a string or a comment, and nothing else
does. A byte order mark stays ahead of the first label, and an empty dump's part has just its label.

A label doesn't count toward `--size`, so without a limit the cuts stay where they were. **It does count
toward `--limit`,** so there a part may end sooner, and a dump that only just fitted may be refused.

## When a run fails
The folder appears with all of its parts or not at all.

| Exit code | What it means |
|-|-|
| 1 | The dump is refused, and the message gives the line, the byte and the reason. That happens if it's damaged, ends inside anything, has a part that can't fit, or says something that couldn't be carried safely into a later part. |
| 2 | An option is wrong, or the dump can't be read or has changed. |
| 3 | The parts can't be written, or one was changed during the run. |

If only the closing message can't be printed, the parts are all there, and the code is 101, or 141 for a
closed pipe.

If the dump is a regular file, named or redirected as by `< dump.sql`, and its size or modification time
changes between its opening and the end of its reading, the run fails. A mere touch does that too. If
another file takes the dump's name during a run, as after `mv` or `sed -i`, that's no change to the dump,
and the parts are those of the file that was opened.

The parts are written in a hidden folder. Just before FOLDER appears, each part has to be there under its
name, with the size that was written. Otherwise the run fails, and names the first part that isn't.

## Private dumps
A dump is private if it's a regular file, named or redirected, whose mode doesn't let "others" read it,
as with 600 or 640. Each part then has mode 600 from its creation, and a new folder has 700. An empty
folder that you made keeps its own mode.

## The script language
The language looks like SQL, but is no vendor's dialect. Keywords and the names of settings ignore case.

| Subject | How it's read |
|-|-|
| Statements | A statement begins with a word and ends with the terminator, which is `;` at first. A terminator doesn't count in a string, a comment, parentheses or a block. |
| Strings | A string is written as `'…'`, `"…"` or `` `…` ``. A doubled quote stands for itself, and in the first two, `\` escapes the next byte. |
| Comments | A comment runs from `--` to the end of the line, or from `/*` to `*/`. The second kind nests. |
| Blocks | A block is `BEGIN … END`, `CASE … END` or `CASE … END CASE`, and blocks nest. `END IF`, `END LOOP`, `END WHILE` and `END REPEAT` only occur inside one. What a block does has no effect on the session. |
| Names | A name that's `begin`, `case` or `end` needs no quotes in parentheses, as the name or the whole value in a `SET` statement, in a `USE` outside a block, or straight after `INTO`. So `INSERT INTO begin VALUES (1),(2);` is an ordinary insert. Quote such a name anywhere else, as in an `UPDATE`, and quote a column named `set` or `into`. If a `BEGIN` or `CASE` that would open a block is followed by `=`, the dump is refused. |
| Terminator | `DELIMITER $$` changes it, to any 1 to 16 of `;$/\|!#%&^~?`. Only the terminator ends a statement. So outside a block, the dump is refused if any other `;` is followed by `SET`, `USE`, `SAVEPOINT` or the start of a transaction, even inside a transaction, as in `a; SET b = 1$$` or `a; BEGIN$$`. |
| Settings | A setting is `SET name = value` or `USE name`. A value is one word, number or string, and stands for itself, even if it's the name of another setting. |
| Transactions | A transaction runs from `BEGIN;`, `BEGIN TRANSACTION` or `START TRANSACTION` to `COMMIT` or `ROLLBACK`. `WORK` means `TRANSACTION`. They don't nest, and a longer statement such as `ROLLBACK TO s` or `COMMIT TRANSACTION t` doesn't end one. A statement that begins with `COMMIT`, `ROLLBACK` or `SAVEPOINT` is refused outside one, since one may have begun unseen. |
| Inserts | An insert is `INSERT INTO name (columns) VALUES (row), (row)`, and its header is all of that as far as `VALUES`. The columns are optional, and so is `INTO` before a name of one word or string. `INSERT IGNORE INTO`, `INSERT OR IGNORE INTO`, `INSERT OR REPLACE INTO` and `REPLACE INTO` are read just as `INSERT INTO` is, but need their `INTO`. Outside a transaction or a block, such an insert can be broken between any two rows, however short it is. If anything follows the rows, the dump is refused. Any other insert, such as `INSERT OVERWRITE`, is kept whole. |

## Limits
**Some dumps load differently from their parts, with no warning.**
- Encodings such as Shift-JIS aren't supported, and can send statements to the wrong database. The dump
  has to be in UTF-8, Latin-1 or the like, where a byte below 128 is always ASCII.
- Only `SET`, `USE` and the terminator are carried over. Temporary tables, locks, variables, `RESET`, and
  settings in comments or blocks don't reach later parts.
- A no-break space is part of a word, so it can hide a setting. `USE b;` with one for its space is an
  ordinary statement, and later parts stay under the earlier `USE`.
- Two unquoted names can pair up as a block, and hide a setting between them, as in
  `SELECT begin FROM t; SET a = 2; SELECT end FROM t;`. A `$` ends a word, so `a$begin` and `a$end` do
  that too.

**Some dumps are refused, or aren't divided where they could be.**
- An insert's header may take 1 MiB, and so may the settings in force together. Nothing else in a dump has
  a limit on its size.
- A `SET`'s name can't begin outside ASCII, so `SET über = 1;` is refused.
- After a handler, as in `FOR NOT FOUND SET end = 1`, the name needs quotes.
- An insert into `t$1`, `[t]` or `a . b` is kept whole.

**Some damage goes unnoticed.**
- An export that dies between statements, outside a transaction, passes for whole. Nor is it noticed if an
  export pauses for the whole run.
- An edit that keeps both the dump's size and its time isn't noticed.
- A dump isn't checked for changes at all if it's a pipe, a terminal, a device, or a file on standard input
  that's partly read already or is open for writing too, as by `<>`.
- A change to a part isn't noticed if it keeps the part's size, or comes after the last check. Shortening
  the part that's still being written can be such a change, since the next write fills the gap with zeros.

**Take care with the input and the folder.**
- A failed run may have used up its standard input, so each command needs its own `<`. A file there is used
  up as soon as it's opened, even if the folder then can't be made.
- The parts of a pipe, or of any other dump that isn't checked for changes, follow the umask. Run
  `umask 077` first if they should be private.
- An empty FOLDER is replaced, so it can't be `.` or a link, and it loses its group and any ACL.

## Speed
One thread reads and scans the dump while another writes the parts, and the disk is synced as they
go. On four cores, the 2 GiB dump that `python3 bench/make_dump.py 2048` prints took about 2 s and
4 MB of memory. That was as fast as the disk could take it, and the scanning took about 0.5 s.

Rows, and runs of inserts that have the same header, take a fast path. If each insert has one row and
a different header from the last, 1 GiB takes about 3.5 s, and with nothing but procedures and
settings, 10 s. A tiny dump takes 8 ms. Each part that's written adds about 80 bytes of memory, and
100,000 settings in force at once take about 30 MB.

`--limit` takes up to about 15% longer. A row, comment or transaction of over 2 MiB is written twice
with it, so a dump of nothing but 10 MB transactions took 60% longer. `--label` made no difference that
could be measured on the 2 GiB dump.

## What's proved, and what's tested
In short, it's proved that the parts which the program works out hold the whole dump, end only where they
may, and begin with the right settings. Recognizing the language and writing the files are mostly just
tested. `stet prove` checks the proofs, and `stet test --scripts` runs the tests.

One thread reads the dump and works out the parts, and another writes them. The proofs are about the
first. They show that its parts are exactly those of src/plain.stet, a plain splitter that sees the whole
dump, and that it refuses a dump only if that one does. That covers reading a file or a stream, counting
lines, and the whole fast path. The rest of the plain splitter is in src/model/, and the lemmas are in
src/proofs/.

### What's proved
These hold for every dump, size and limit, with labels or without:
- **Nothing is lost, repeated, changed or moved.** Take away any labels and what each cut adds, put back
  the comma where an insert was broken, and the parts join up into the dump, byte for byte.
- **A part ends only before a statement or between rows,** and never while a string, a comment, a
  parenthesis, a block or a transaction is open. A dump that ends in a statement or a transaction is
  refused.
- **A transaction stays open** from its `BEGIN;`, `BEGIN TRANSACTION` or `START TRANSACTION`. Nothing
  ends it but a statement that's just `COMMIT` or `ROLLBACK`, with any `WORK` or `TRANSACTION`. A
  statement that begins with `BEGIN` always opens a block or a transaction, and one that begins with
  `COMMIT`, `ROLLBACK` or `SAVEPOINT` is refused outside a transaction.
- **A setting, a savepoint or a transaction can't begin straight after a `;` that isn't the terminator.**
  Outside a block, such a dump is refused.
- **No block opens at a `BEGIN` or `CASE` that's followed by `=`.**
- **Each later part begins with the settings in force,** after any label, in the order they were last
  set. Outside a block, every `SET` or `USE` statement replaces the setting of its name, and no other
  statement changes them. Next comes the terminator, if it isn't `;`. If an insert was broken, its own
  text follows, from its first word to `VALUES`.
- **A label is true.** With `--label`, each part begins with one that has its number, after any byte
  order mark. Counting on from it gives the dump's line for every byte of the part's share.
- **Without a limit, a part ends at the first place allowed** once it has SIZE bytes of the dump. Only
  the last part can have fewer.
- **With a limit, no part is larger than it,** even with its label. A part ends where it would without
  a limit if it fits there, and otherwise at the last earlier place where it fits. It's only refused for
  its size if it fits at none of those.
- **The dump is read once, and no row, comment or transaction is too long for the reader's memory.** Each
  of its buffers has at most 256 KiB, and about 2.5 MiB more for the settings and the header that a part
  repeats. It also keeps up to 1 MiB of one statement and 1 MiB of settings' text, and as much again for
  the last place where a part could end. Scanning what has been read always comes to an end.
- **If the dump is a regular file, the last part is only finished if the file's size and time haven't
  changed** between its opening and the end of its reading. That includes standard input, whenever Stet's
  library offers it as a file. That it does so after `< dump.sql` is only tested.

### What's only tested
- **Recognizing the language is mostly just tested,** since both splitters use the same tables for it.
  That includes where a string, a comment, a block or a statement begins and ends, which terminator a
  `DELIMITER` puts in force, which inserts have rows, and any refusal that isn't listed above. So the rules
  hold for the dump as those tables read it. If two unquoted names pair up as a block, as described under
  "Limits", a setting between them is missing from later parts, with no warning.
- **Writing the parts is only tested:** that the bytes reach the writing thread and their files, that the
  folder has all of its parts or none, that nothing is overwritten, and that a private dump's parts are
  private. So is holding back what may move under a limit, in memory or in the scratch file. Each part's
  name and size, and that it's within any limit, are also checked on every run, before the folder appears.
- The line, the byte, the reason and the size in a refusal are only tested, and so are reading the
  options, the exit codes, the scratch file's size and the process's real memory.
- The proofs of what's in the parts suppose that the dump doesn't change while it's read. They say nothing
  of a run that can't read the dump, crashes or hangs. Some indexes, sums and sizes are only checked as it
  runs, and one that's wrong crashes it.

### How it's tested
- Random dumps, both whole and damaged, are split and run through a separate, plain loader that shares no
  table with the splitter. The parts have to give the same rows and statements as the dump, in the same
  order and under the same settings, and end at the earliest places allowed. Whole ones also go through
  the command, into files. Generated blocks and headers are checked without the loader too, in case it
  shares a mistake.
- With a limit or labels, the parts and refusals of random dumps are compared with those of
  src/limits.tests, which follows the rules above over the loader's places.
- Other tests kill the command, cut its power, fail its disk, and run two at once. Before each file
  operation in turn, they change the dump, change the unfinished parts, or look at their modes.
- test/large.sh checks every row of a 240 MB dump. In test/labels.py, each row of a 60 MB dump holds the
  number of its own line, and has to be where its part's label says.
- test/memory.py gives the command 96 MiB of one row, comment, transaction or the like, from a file and
  from a pipe, and fails if its peak memory is over 24 MiB. test/limit.py moves a 500 MB transaction under
  `--limit 600M` in the same memory, with no file allowed to outgrow the limit.
