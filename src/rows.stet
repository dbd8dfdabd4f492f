// The fast path through an insert's rows, which are nearly all of a large dump.
//
// It only knows parentheses and strings in single or double quotes. It stops at anything else, and
// leaves that to the lexer.
part model/rows, proofs/rows

import ./lexer
import ./stops { Stops }

// Passes over whole rows and the commas between them. `from` is just after a row's `(`. It returns
// the position of the `)` of that row or a later one, or else `from`. The lexer is in the same
// state at either, so it can go on from there. It also returns the last comma that it passed, if
// any. `ahead` is new, or was used earlier in this text.
pub inline fn skip(text: [u8], from: Size, edit ahead: Stops) -> (Size, Size?) {
  require from <= text.size
  proved require ahead.is_for(text), text.get(from - 1) == '('
  claim ahead.is_for(text)

  // It passes over nothing but what the mode table reads as rows, and stops where one closes.
  claim from <= result.0 <= text.size and has_passed(text, from, result.0, result.1)

  ahead.enter_row(from)
  var last_close = from, at = from, depth = 1
  var last_comma: Size? = none, comma: Size? = none  // before the last whole row, and this one
  spec var row = Int(from)
  while ahead.next(text, at) is some(stop) {
    invariant depth >= 1 and is_in_step(text, ahead.strings(), at)
    invariant close_from(text, ahead.strings(), at, depth)
      == lexer.group_close(text, lexer.in_group(row))

    // The answer so far is right, and `comma` comes between it and this row.
    invariant has_passed(text, from, last_close, last_comma)
    invariant if comma is some(before) {
      are_rows(text, from, before - 1) and row_after(text, before) == row
    } else {
      row == from
    }

    proof run_is_passed(text, ahead.strings(), at, stop, depth)
    proof stop_is_passed(text, ahead.strings(), stop, depth)

    byte = text[stop]
    at = stop + 1
    if byte == ')' and depth == 1 {
      proof if comma is some(before) { one_more_row(text, from, before - 1, row, stop) }
      (last_close, last_comma, comma) = (stop, comma, at)
      at = next_row(text, at) else break
      proof row_is_entered(text, ahead.strings(), stop, at)
      spec row = at
    } else if byte is '(' | ')' {
      depth += if byte == '(' { 1 } else { -1 }
    } else if byte is '\'' | '"' {
      ahead.switch_quote(text, stop)
    } else if byte != '/' or text[at] == '*' {
      break
    }
  }

  (last_close, last_comma)
}

// If a comma, any blanks and a `(` come at `at`, it returns the position after them.
inline fn next_row(text: [u8], at: Size) -> Size? {
  require at + stops.lookahead <= text.size
  claim result == row_after(text, at)

  bytes = text.load_le32(at)
  if has_prefix(bytes, ",\n(") or has_prefix(bytes, ", (") { return at + 3 }
  if has_prefix(bytes, ",(") { return at + 2 }
  if not has_prefix(bytes, ",") { return none }
  open = text.skip(at + 1, lexer.blanks)
  if text.get(open) == '(' { open + 1 } else { none }
}

// Whether these four bytes, lowest first, begin with the prefix.
inline fn has_prefix(bytes: u32, prefix: [u8]) -> Bool {
  var wanted: u32 = 0, mask: u32 = 0
  for byte in reverse prefix { (wanted, mask) = ((wanted << 8) | byte, (mask << 8) | 0xff) }
  bytes & mask == wanted
}
