# dump-split

Divides a giant database script into numbered parts that can be loaded one after another. It reads
the script once, and breaks a long insert between its rows. Each part begins with the settings that
were in force there.

    stet build -o tmp/dump-split
    tmp/dump-split demo/suppliers.sql tmp/parts --size 300
    cat tmp/parts/part-000002.sql

The command is `dump-split DUMP FOLDER [--size SIZE] [--limit SIZE] [--label]`. DUMP may be `-` for
standard input, and FOLDER has to be new or empty. An empty one is replaced, so it can't be `.` or a
link, and it loses its group and any ACL. Load the parts in the order of their names.

A part ends at the first place allowed once it has SIZE bytes of the dump (64M by default). So it's a
little over SIZE, or a lot if a transaction, statement or row is large. **If the new system has a hard
limit, give it as `--limit`,** which is described below.

In both options, KB, MB, GB, TB and PB are powers of 1,000, while K, Ki, KiB and the like are powers of
1,024. Either may be in upper or lower case. So `1MB` is 1,000,000 bytes, and `1M` is 1,048,576.

The folder appears with all of its parts or not at all. The exit code is 1 if the dump is refused,
with the line, the byte and the reason. It's 2 for a wrong option or a dump that can't be read or has
changed, and 3 if the parts can't be written. If only the closing message can't be printed, the parts
are all there, and it's 101, or 141 for a closed pipe.

The parts are written in a hidden folder. Just before FOLDER appears, each part has to be there under its
name, with the size that was written. Otherwise the run exits with 3, names the first part that isn't, and
leaves none. **A change that keeps a part's size, or comes after that check, isn't noticed.** Shortening
the part that's still being written can be such a change, since the next write fills the gap with zeros.

If the dump is a regular file, named or redirected as by `< dump.sql`, and its size or modification time
changes between its opening and the end of its reading, the run fails and leaves no parts. A mere touch
does that too. **An export that pauses for the whole run isn't noticed,** and nor is an edit that keeps
both the size and the time. **Any other dump isn't checked:** a pipe, a terminal, a device, or a file on
standard input that's partly read already or is open for writing too, as by `<>`. If another file takes
the dump's name during a run, as after `mv` or `sed -i`, that's no change to the dump, and the parts are
those of the file that was opened.

If such a regular file's mode doesn't let "others" read it, as with 600 or 640, it's private. Each part
then has mode 600 from its creation, and a new folder has 700. An empty folder that you made keeps its
own mode. **A pipe's parts follow the umask,** as do those of any other dump, so run `umask 077` first
if they should be private.

## A hard limit
With `--limit 1M`, no part's file has more than 1M. It's written as `--size` is, but counts all that a
cut adds: any label and the repeated settings, terminator and header at the start, and the terminator
after a row and any `DELIMITER ;` at the end. Either option may be the larger, and with `--limit` alone
there's no target, not even 64M.

A part ends where it would without the limit, if it fits there. Otherwise it ends at the last earlier
place where it fits. So a row, statement or transaction that would overflow moves whole to the next
part, which begins with the settings that were in force before it. Nothing is broken to make it fit.
If a part fits nowhere, the dump is refused:

    dump-split: line 3, byte 7: this needs a part of 1,045 bytes, which is over the limit

That's where the part's first statement or row is, or line 1, byte 1 for the first part, and the size
that it would have at its first place allowed. Damage before that place is reported instead.

What may yet have to move is held back. Beyond 2 MiB it waits in a scratch file on FOLDER's disk, which
has no name and takes at most the limit.

## Finding a part's line in the dump
With `--label`, every part begins with a comment such as:

    -- part 7: line 4 here is line 52310 of the dump

The part's share of the dump begins on its line 4, after the label and the repeated settings, terminator
and header. So if the new system rejects line 104 of this part, mend line 52410 of the dump. A share
begins at a statement's first word, or just after the comma that was left out between two rows. Lines
are counted as in a refusal: every line feed ends one, even in a string or a comment, and nothing else
does. A byte order mark stays ahead of the first label, and an empty dump's part has just its label.

A label doesn't count toward `--size`, so without a limit the cuts stay where they were. **It does count
toward `--limit`,** so there a part may end sooner, and a dump that only just fitted may be refused.

## The script language
It looks like SQL, but is no vendor's dialect. Keywords and the names of settings ignore case.

| | |
|-|-|
| Statements | One begins with a word and ends with the terminator, which is `;` at first. A terminator doesn't count in a string, a comment, parentheses or a block. |
| Strings | `'…'`, `"…"` and `` `…` ``. A doubled quote stands for itself, and in the first two, `\` escapes the next byte. |
| Comments | `--` to the end of the line, and `/* … */`, which nests. |
| Blocks | `BEGIN … END` and `CASE … END` or `END CASE`, which nest. `END IF`, `END LOOP`, `END WHILE` and `END REPEAT` only occur inside one. A name that's `begin`, `case` or `end` needs no quotes in parentheses, as the name or the whole value in a `SET` statement, in a `USE` outside a block, or straight after `INTO`, so `INSERT INTO begin VALUES (1),(2);` is an ordinary insert. Quote it anywhere else, as in an `UPDATE`, and quote a column named `set` or `into`. If a `BEGIN` or `CASE` that would open a block is followed by `=`, the dump is refused. Elsewhere two unquoted names can still pair up as a block, and hide what's between them, as in `SELECT begin FROM t; SET a = 2; SELECT end FROM t;`. What a block does has no effect on the session. |
| Terminator | `DELIMITER $$` changes it, to any 1 to 16 of `;$/\|!#%&^~?`. Only the terminator ends a statement. So outside a block, the dump is refused if any other `;` is followed by `SET`, `USE`, `SAVEPOINT` or the start of a transaction, even inside a transaction, as in `a; SET b = 1$$` or `a; BEGIN$$`. |
| Settings | `SET name = value` and `USE name`. A value is one word, number or string, and stands for itself. |
| Transactions | From `BEGIN;`, `BEGIN TRANSACTION` or `START TRANSACTION` to `COMMIT` or `ROLLBACK`. `WORK` means `TRANSACTION`. They don't nest, and a longer statement such as `ROLLBACK TO s` or `COMMIT TRANSACTION t` doesn't end one. A statement that begins with `SAVEPOINT` is refused outside one, so open a transaction first. |
| Inserts | `INSERT INTO name (columns) VALUES (row), (row)`, where the columns are optional, and so is `INTO` before a name of one word or string. `INSERT IGNORE INTO`, `INSERT OR IGNORE INTO`, `INSERT OR REPLACE INTO` and `REPLACE INTO` are read just as `INSERT INTO` is, but need their `INTO`. If anything follows the rows, the dump is refused. Any other insert, such as `INSERT OVERWRITE`, is kept whole. |

An insert's header, as far as `VALUES`, may take 1 MiB, and so may the settings in force together.
Nothing else has a limit.

## Speed
One thread reads and scans the dump while another writes the parts, and the disk is synced as they
go. On four cores, the 2 GiB dump that `python3 bench/make_dump.py 2048` prints took about 2 s and
4 MB of memory. That was as fast as the disk could take it, and the scanning took about 0.5 s.

Rows, and runs of inserts that have the same header, take a fast path. If each insert has one row and
a different header from the last, 1 GiB takes about 3.5 s, and with nothing but procedures and
settings, 10 s. A tiny dump takes 8 ms. Each part that's written adds about 80 bytes of memory, and
100,000 settings in force at once take about 30 MB.

`--limit` takes up to about 15% longer. A row, comment or transaction of over 2 MiB is written twice
with it, so a dump of nothing but 10 MB transactions took 60% longer. `--label` made no difference that
could be measured on the 2 GiB dump.

## What's proved, and what's tested
One thread reads the dump and works out the parts, and another writes them. The proofs are about the
first. They show that its parts are exactly those of src/plain.stet, a plain splitter that sees the whole
dump, and that it refuses a dump only if that one does. That covers reading a file or a stream, counting
lines, and the whole fast path. The rest of the plain splitter is in src/model/, and the lemmas are in
src/proofs/.

**Proved,** for every dump, size and limit, with labels or without:
- **Nothing is lost, repeated, changed or moved.** Take away any labels and what each cut adds, put back
  the comma where an insert was broken, and the parts join up into the dump, byte for byte.
- **A part ends only before a statement or between rows,** and never while a string, a comment, a
  parenthesis, a block or a transaction is open. A dump that ends in a statement or a transaction is
  refused.
- **A transaction stays open** from its `BEGIN;`, `BEGIN TRANSACTION` or `START TRANSACTION`. Nothing
  ends it but a statement that's just `COMMIT` or `ROLLBACK`, with any `WORK` or `TRANSACTION`. A
  statement that begins with `BEGIN` always opens a block or a transaction, and one that begins with
  `COMMIT`, `ROLLBACK` or `SAVEPOINT` is refused outside a transaction.
- **A setting, a savepoint or a transaction can't begin straight after a `;` that isn't the terminator.**
  Outside a block, such a dump is refused.
- **No block opens at a `BEGIN` or `CASE` that's followed by `=`.**
- **Each later part begins with the settings in force,** after any label, in the order they were last
  set. Outside a block, every `SET` or `USE` statement replaces the setting of its name, and no other
  statement changes them. Next comes the terminator, if it isn't `;`. If an insert was broken, its own
  text follows, from its first word to `VALUES`.
- **A label is true.** With `--label`, each part begins with one that has its number, after any byte
  order mark. Counting on from it gives the dump's line for every byte of the part's share.
- **Without a limit, a part ends at the first place allowed** once it has SIZE bytes of the dump. Only
  the last part can have fewer.
- **With a limit, no part is larger than it,** even with its label. A part ends where it would without
  a limit if it fits there, and otherwise at the last earlier place where it fits. It's only refused for
  its size if it fits at none of those.
- **The dump is read once, and no row, comment or transaction is too long for the reader's memory.** Each
  of its buffers has at most 256 KiB, and about 2.5 MiB more for the settings and the header that a part
  repeats. It also keeps up to 1 MiB of one statement and 1 MiB of settings' text, and as much again for
  the last place where a part could end. Scanning what has been read always comes to an end.
- **If the dump is a regular file, the last part is only finished if the file's size and time haven't
  changed** between its opening and the end of its reading. That includes standard input, whenever Stet's
  library offers it as a file. That it does so after `< dump.sql` is only tested.

**Where the proofs stop.**
- **Recognizing the language is mostly just tested,** since both splitters use the same tables for it.
  That includes where a string, a comment, a block or a statement begins and ends, which terminator a
  `DELIMITER` puts in force, which inserts have rows, and any refusal that isn't listed above. So the rules
  hold for the dump as those tables read it. If two unquoted names pair up as a block, as described under
  "The script language", a setting between them is missing from later parts, with no warning.
- **Writing the parts is only tested:** that the bytes reach the writing thread and their files, that the
  folder has all of its parts or none, that nothing is overwritten, and that a private dump's parts are
  private. So is holding back what may move under a limit, in memory or in the scratch file. Each part's
  name and size, and that it's within any limit, are also checked on every run, before the folder appears.
- The line, the byte, the reason and the size in a refusal are only tested, and so are reading the
  options, the exit codes, the scratch file's size and the process's real memory.
- The proofs of what's in the parts suppose that the dump doesn't change while it's read. They say nothing
  of a run that can't read the dump, crashes or hangs. Some indexes, sums and sizes are only checked as it
  runs, and one that's wrong crashes it.

**Tested.** Random dumps, both whole and damaged, are split and run through a separate, plain loader
that shares no table with the splitter. The parts have to give the same rows and statements as the
dump, in the same order and under the same settings, and end at the earliest places allowed. Whole ones
also go through the command, into files. Generated blocks and headers are checked without the loader
too, in case it shares a mistake. Other tests kill the command, cut its power, fail its disk, run two
at once, and check every row of a 240 MB dump. Before each file operation in turn, they change the dump,
change the unfinished parts, or look at their modes.
test/memory.py gives it 96 MiB of one row, comment, transaction or the like, and fails if its peak
memory is over 24 MiB. With a limit, the parts and refusals of random dumps are compared with those of
src/limits.tests, which follows the rules above over the loader's places. test/limit.py moves a 500 MB
transaction under `--limit 600M` in the same memory, with no file allowed to outgrow the limit. Labels
are compared with those of src/limits.tests too, with a limit and without. In test/labels.py, each row
of a 60 MB dump holds the number of its own line, and has to be where its part's label says.
