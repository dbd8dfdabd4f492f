// A run of rows, as the lexer's mode table reads it. Only claims use this.
part of rows

pub spec fn blanks_end(text: [u8], at: Int) -> Int {
  require 0 <= at <= text.size
  decreases text.size - at
  claim at <= result <= text.size
  claim every i in at..result { lexer.blanks.has(text[i]) }
  claim result == text.size or not lexer.blanks.has(text[result])

  if at < text.size and lexer.blanks.has(text[at]) { blanks_end(text, at + 1) } else { at }
}

// If a comma, any blanks and a `(` come at `at`, it returns the position after them.
pub spec fn row_after(text: [u8], at: Int) -> Int? {
  claim if result is some(row) { at < row <= text.size }

  if text.get(at) != ',' { return none }
  open = blanks_end(text, at + 1)
  if text.get(open) == '(' { open + 1 } else { none }
}

// Whether `close` is the `)` of the row that `from` is directly inside, or of a later one, with
// only commas and blanks between the rows.
pub spec fn are_rows(text: [u8], from: Int, close: Int) -> Bool {
  decreases max(text.size - from, 0)
  claim if result { from <= close < text.size and text[close] == ')' }

  first = lexer.group_close(text, lexer.in_group(from)) else return false
  first == close or (row_after(text, first + 1) is some(next) and are_rows(text, next, close))
}

// Whether `close` is the `)` of the row after this comma, with only rows before it. With no comma,
// it's still in the row that `from` is directly inside.
pub spec fn has_passed(text: [u8], from: Int, close: Int, comma: Size?) -> Bool {
  at = comma else return close == from or lexer.group_close(text, lexer.in_group(from)) == close
  are_rows(text, from, at - 1)
    and row_after(text, at) is some(row)
    and lexer.group_close(text, lexer.in_group(row)) == close
}
