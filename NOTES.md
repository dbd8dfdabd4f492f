# Notes

## Open questions
- **What is the script language?** SPEC.md calls it invented and doesn't define it, so README.md
  does. It looks like SQL, but is no vendor's dialect. Where a dump says something that couldn't be
  carried safely into a later part, the whole dump is refused.
- **Is the target size a hard limit?** SPEC.md says "near", so it isn't. A part ends at the first
  place allowed once it has reached the target. A transaction, row or statement is never broken,
  however large it makes its part.

## Rules that must always hold
1. Every row and every other statement is in the parts exactly once, unchanged and in its order.
2. A part ends only between statements or between the rows of an insert. It never ends in a string,
   a comment, parentheses or a block.
3. A part never ends inside a transaction.
4. Each part begins with the settings and the terminator that were in force there, so that it loads
   in a new session.
5. A part ends as soon as it may, once it has reached the target size.
6. I get all of the parts or none, and nothing that I already had is overwritten.
7. The dump is read once, and memory doesn't grow with it.
