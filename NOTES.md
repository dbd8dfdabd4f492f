# Notes

## Rules that must always hold
1. Every row and every other statement is in the parts exactly once, unchanged and in its order. A row is
   under its own header, whichever opening its insert has. Whatever a limit moves to the next part is
   there whole, under the settings that were in force for it.
2. A part ends only between statements or between the rows of an insert. It never ends in a string, a
   comment, parentheses, a block or a transaction. Since a savepoint may open a transaction, one that's
   in no transaction or block gets the dump refused.
3. Each part begins with the settings and the terminator that were in force there, so that it loads
   in a new session. Only its label comes before them.
4. No part is ever larger than the limit, counting its label. A part ends as soon as it may, once it has
   reached the target size. It only ends sooner if it wouldn't fit the limit there, and then at the last
   place where it does.
5. I get all of the parts or none, and nothing that I already had is overwritten. When a run succeeds,
   its folder appeared with every part, each at the size that was written.
6. The dump is read once, and its rows are never held in memory.
7. I get no parts from a file that was seen to change while it was read, whether I named it or
   redirected it.
8. A label is true: counting on from it, each line of the part's share is at that line of the dump.
9. The parts of a private file are never readable by anyone but me.

## Other rules
- From the millionth part, each further digit of its number brings an x, as in part-x1000000.sql, so that
  the names still sort in order.
- A part can fit at a later place though it didn't at an earlier one, since the dump's end adds
  nothing and a cut under `;` adds no `DELIMITER ;`. It then goes on to the later one.
- In `INSERT IGNORE VALUES (1),(2)`, which has no INTO, IGNORE is the table's name.
- Comments before a statement stay in the earlier part. So those at the dump's start can be a part
  of their own, under a small target or limit. An empty dump has one part, empty but for any label.
- ROLLBACK doesn't undo a setting.
- If the terminator isn't `;` where a part is cut, the part ends with `DELIMITER ;`, so the parts can
  also be loaded in one session.
- A statement that starts with `BEGIN;` opens a transaction under any terminator. Only the terminator
  can follow the COMMIT that ends it, so under `$$`, `COMMIT;$$` leaves it open, and so does
  `a; COMMIT$$`.
- A setting or savepoint behind a `;` that isn't the terminator is refused at its first word, and a
  transaction at the token after its BEGIN or START, all for the same reason. If that `;` follows a
  setting or an insert's rows, it's refused first, as anything else there would be.
- An unquoted begin or case before `=` is refused at the `=`.
- A number with a signed exponent, such as 1e-5, isn't one value, so a SET of it is refused.
- END LOOP and BEGIN WORK always mean that. So a loop whose condition ends with a CASE's END is
  refused, as is a block that starts with a label named work.
- A `--` comment goes on past a lone carriage return.
- A UTF-8 byte order mark at the dump's start goes at the very start of the first part, and counts toward
  the target.
- A file is checked for changes when its reading ends. If it has changed and also seems damaged or has
  a part that can't fit, the change is what's reported.
- A dump is private or not by its mode when it's opened, whatever its owner, its ACL or its folder's mode.
- With a private dump, an empty folder keeps its mode whatever the umask, though its owner always gets every
  right. With any other dump, the umask is taken off it.
- The parts are checked once, when all are written and synced. A link or anything else that isn't a
  regular file doesn't count as a part. Other files that were put among them aren't looked for.
- If the very last sync fails, which comes after the folder has appeared, the exit code is 3 though the
  folder is whole.
- A run that's killed, or can open no more files, leaves a hidden .partial-tree-of-FOLDER beside the
  folder, which the next run for that folder removes.
