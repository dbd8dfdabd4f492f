# dump-split

Divides a giant database script into numbered parts that can be loaded one after another. It reads
the script once, and breaks a long insert between its rows. Each part begins with the settings that
were in force there.

    stet build -o tmp/dump-split
    tmp/dump-split demo/suppliers.sql tmp/parts --size 300
    cat tmp/parts/part-000002.sql

The command is `dump-split DUMP FOLDER [--size SIZE]`. DUMP may be `-` for standard input, and FOLDER
has to be new or empty. Load the parts in the order of their names.

A part ends at the first place allowed once it has SIZE bytes of the dump (64M by default, where K is
1,024). So it's a little over SIZE, or a lot if a transaction, statement or row is large. **If the
new system has a hard limit, check it against the largest part,** which the command prints.

The folder appears with all of its parts or not at all. The exit code is 1 if the dump is refused,
with the line, the byte and the reason. It's 2 for a wrong option or a dump that can't be read, and 3
if the parts can't be written.

## The script language
It looks like SQL, but is no vendor's dialect. Keywords and the names of settings ignore case.

| | |
|-|-|
| Statements | One begins with a word and ends with the terminator, which is `;` at first. A terminator doesn't count in a string, a comment, parentheses or a block. |
| Strings | `'…'`, `"…"` and `` `…` ``. A doubled quote stands for itself, and in the first two, `\` escapes the next byte. |
| Comments | `--` to the end of the line, and `/* … */`, which nests. |
| Blocks | `BEGIN … END` and `CASE … END` or `END CASE`, which nest. `END IF`, `END LOOP`, `END WHILE` and `END REPEAT` only occur inside one. A name that's `begin`, `case` or `end` needs no quotes in parentheses, in a `SET` or `USE`, or as an insert's table, so `INSERT INTO begin VALUES (1),(2);` is an ordinary insert. Quote it anywhere else. What a block does has no effect on the session. |
| Terminator | `DELIMITER $$` changes it, to any 1 to 16 of `;$/\|!#%&^~?`. |
| Settings | `SET name = value` and `USE name`. A value is one word, number or string, and stands for itself. |
| Transactions | From `BEGIN;`, `BEGIN TRANSACTION` or `START TRANSACTION` to `COMMIT` or `ROLLBACK`. `WORK` means `TRANSACTION`. They don't nest, and `ROLLBACK TO` doesn't end one. |
| Inserts | `INSERT INTO name (columns) VALUES (row), (row)`, where the columns are optional, and nothing follows the rows. Any other insert is kept whole. |

An insert's header, as far as `VALUES`, may take 1 MiB, and so may the settings in force together.
Nothing else has a limit.

## Speed
One thread reads and scans the dump while another writes the parts, and the disk is synced as they
go. On four cores, the 2 GiB dump that `python3 bench/make_dump.py 2048` prints took about 2 s and
4 MB of memory. That was as fast as the disk could take it, and the scanning took about 0.5 s.

Rows, and runs of inserts that have the same header, take a fast path. If each insert has one row and
a different header from the last, 1 GiB takes about 3.5 s, and with nothing but procedures and
settings, 10 s. A tiny dump takes 8 ms. Each part that's written adds about 70 bytes of memory.

## What's proved, and what's tested
These are proved for every input:
- A part never ends while the splitter has a string, a comment, a parenthesis, a block or a
  transaction open, or before it has reached the target size.
- It ends only where the splitter is between statements or between rows. A cut leaves out nothing but
  the comma between two rows.
- A dump is refused if it ends while the splitter is in a statement or a transaction.
- The lexer's quick search through a string, a comment or parentheses skips no byte that its mode
  table would act on.
- Recording a setting replaces the one of that name and keeps all the others. It's refused only if
  they wouldn't fit in 1 MiB.

That the splitter reads the language correctly is only tested, as are the fast path over rows and
inserts, the text that's added to each part, and the copying between threads and to files. Random
dumps, both whole and damaged, are split and run through a separate, plain loader. The parts have to
give the same rows and statements as the dump, in the same order and under the same settings, and end
at the earliest places allowed. They're also split without the fast path, and without buffers, which
has to give the same parts or the same refusal. Other tests kill the command, cut its power, fail its
disk, run two at once, and check every row of a 240 MB dump. Some indexes and sums are only checked
as it runs.
