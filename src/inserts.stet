// The fast path through a run of inserts that all have the same header, as when each has one row.
//
// A header that's the same bytes under the same terminator is read in the same way, so it only has
// to be compared with the last one.
import ./lexer
import ./rows
import ./stops { Stops }

// `at` is directly inside a row's parentheses, so the lexer can go on from there. `statement` is
// where that row's insert began, if it's a later one.
pub data Reach { at: Size, statement: Size? = none }

// The text from an insert's last `)` to the next one's first `(`, and where the header is in it.
data Joint { text: [u8], header_at: Size }

// Passes over rows, and on into each next insert that has this header. `from` is just after a row's
// `(`, in an insert that has it.
pub simd fn skip(text: [u8], from: Size, terminator: [u8], header: [u8]) -> Reach {
  require from <= text.size
  proved require text.get(from - 1) == '('

  var ahead = Stops.new()
  var reach = Reach { at: rows.skip(text, from, edit ahead) }
  while joint_at(text[reach.at..], terminator, header) is some(joint) {
    invariant ahead.is_for(text)

    // The blanks in it are usually the same each time too.
    while text[reach.at..].starts_with(joint.text) {
      invariant ahead.is_for(text)

      reach.statement = reach.at + joint.header_at
      reach.at = rows.skip(text, reach.at + joint.text.size, edit ahead)
    }
  }

  reach
}

fn joint_at(text: [u8], terminator: [u8], header: [u8]) -> Joint? {
  if not text.starts_with(")") or not text[1..].starts_with(terminator) { return none }
  header_at = text.skip(1 + terminator.size, lexer.blanks)
  if not text[header_at..].starts_with(header) { return none }
  row_at = text.skip(header_at + header.size, lexer.blanks)
  if text.get(row_at) != '(' { return none }
  Joint { text: text[..row_at + 1], header_at }
}
