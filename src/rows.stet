// The fast path through an insert's rows, which are nearly all of a large dump.
//
// It looks at 64 bytes at a time, with a bit for each, and only knows parentheses and strings in
// single quotes. It stops at anything else, and leaves that to the lexer.
import masks

const block_size = 64
const even_bits: u64 = 0x5555_5555_5555_5555

// Passes over whole rows and the commas between them. `from` is just after a row's `(`. It returns
// the position of the `)` of that row or a later one, or else `from`. The lexer is in the same
// state at either, so it can go on from there.
pub simd fn skip(text: [u8], from: Size) -> Size {
  require from <= text.size

  var last_close = from, at = from, depth = 1
  var string_carry: u64 = 0, escape_carry: u64 = 0

  // The extra bytes are for looking past the end of a block.
  while at + block_size + 4 <= text.size {
    block = text[at..at + block_size + 4]
    backslashes = find(block, '\\')
    quotes = find(block, '\'') & ~find_escaped(backslashes, edit escape_carry)

    // A doubled quote closes its string and opens another, which comes to the same thing.
    in_string = prefix_xor(quotes) ^ string_carry
    string_carry = u64(0) -% (in_string >> 63)

    next = block[1..]
    comments = (find(block, '-') & find(next, '-')) | (find(block, '/') & find(next, '*'))
    unknown = (comments | backslashes | find(block, '"') | find(block, '`')) & ~in_string
    known = (unknown -% 1) & ~unknown  // the bytes before the first unknown one
    closes = find(block, ')')
    var parentheses = (find(block, '(') | closes) & ~in_string & known
    while parentheses != 0 {
      bit = masks.first_set_bit(parentheses)
      parentheses = masks.clear_first_set_bit(parentheses)
      depth += 1 - 2 * Int((closes >> bit) & 1)
      if depth == 0 {
        last_close = at + bit
        if not starts_next_row(block.load_le32(bit + 1)) { return last_close }
      }
    }

    if unknown != 0 { break }
    at += block_size
  }

  last_close
}

// Whether these four bytes, lowest first, begin with one of the usual ways to the next row.
inline fn starts_next_row(bytes: u32) -> Bool {
  has_prefix(bytes, ",(")
    | has_prefix(bytes, ", (")
    | has_prefix(bytes, ",\n(")
    | has_prefix(bytes, ",\r\n(")
}

inline fn has_prefix(bytes: u32, prefix: [u8]) -> Bool {
  var wanted: u32 = 0, mask: u32 = 0
  for byte in reverse prefix { (wanted, mask) = ((wanted << 8) | byte, (mask << 8) | 0xff) }
  bytes & mask == wanted
}

inline fn find(block: [u8], byte: u8) -> u64 {
  require block.size >= block_size

  masks.bitmask_x64(k => block[k] == byte)
}

// Returns the bytes that follow an odd number of backslashes. `carry` is 1 if the first byte of the
// block does, and is updated for the next block.
inline fn find_escaped(backslashes: u64, edit carry: u64) -> u64 {
  // Subtracting a run of backslashes leaves alternating bits that are in step with its start.
  starts = backslashes & ~carry
  odd_bits = ~even_bits
  marks = (((starts <<% 1) | odd_bits) -% starts) ^ odd_bits
  escaped = marks ^ (backslashes | carry)
  carry = (marks & backslashes) >> 63
  escaped
}

// Returns a mask in which each bit is set if an odd number of those up to it are set in `mask`.
inline fn prefix_xor(mask: u64) -> u64 {
  var result = mask
  for shift in [1, 2, 4, 8, 16, 32] { result ^= result <<% shift }
  result
}
