// The fast path through an insert's rows, which are nearly all of a large dump.
//
// It looks at 64 bytes at a time, with a bit for each, and only knows parentheses and strings in
// single or double quotes. It stops at anything else, and leaves that to the lexer.
import masks

const block_size = 64
const even_bits: u64 = 0x5555_5555_5555_5555

// The bytes that matter outside a string, apart from `--`. Each is at the index that its low four
// bits give, so that one shuffle finds them all.
const marks: [u8; 16] = ['`', 0, '"', 0, 0, 0, 0, '\'', '(', ')', 0, 0, '\\', 0, 0, '/']

// Passes over whole rows and the commas between them. `from` is just after a row's `(`. It returns
// the position of the `)` of that row or a later one, or else `from`. The lexer is in the same
// state at either, so it can go on from there. `quote` is the kind that was met last, and is only
// a guess at the next.
pub inline fn skip(text: [u8], from: Size, edit quote: u8) -> Size {
  require from <= text.size, quote is '\'' | '"'

  var last_close = from, at = from, depth = 1, strings = Strings { quote }

  // The extra bytes are for looking past the end of a block.
  while at + block_size + 4 <= text.size {
    block = text[at..at + block_size + 4]
    var next_at = at + block_size, stops = find_marks(block) & ~strings.find_in(block)
    while stops != 0 {
      bit = masks.first_set_bit(stops)
      stops = masks.clear_first_set_bit(stops)
      byte = block[bit]
      if byte == ')' {
        depth -= 1
        if depth > 0 { continue }
        last_close = at + bit
        if not starts_next_row(block.load_le32(bit + 1)) { return last_close }

        // The next stop is that row's `(`, which is quicker to take now if it's in this block.
        depth = Int(stops != 0)
        stops = masks.clear_first_set_bit(stops)
      } else if byte == '(' {
        depth += 1
      } else if byte is '\'' | '"' {
        // The rest of the block was read with the wrong quote in mind.
        quote = byte
        (strings, next_at) = (Strings { quote }, at + bit)
        break
      } else if byte != '/' or block[bit + 1] == '*' {
        return last_close
      }
    }

    at = next_at
  }

  last_close
}

// Follows the strings that are in one kind of quote, from block to block.
data Strings { quote: u8, open_carry: u64 = 0, escape_carry: u64 = 0 }

// Returns the bytes of the next block that are in a string, with its quotes.
inline fn Strings.find_in(edit self, block: [u8]) -> u64 {
  require block.size >= block_size

  quotes = find(block, @quote) & ~find_escaped(find(block, '\\'), edit @escape_carry)

  // A doubled quote closes its string and opens another, which comes to the same thing.
  in_string = prefix_xor(quotes) ^ @open_carry
  @open_carry = u64(0) -% (in_string >> 63)
  in_string | quotes
}

inline fn find_marks(block: [u8]) -> u64 {
  require block.size > block_size

  masks.bitmask_x64(k => {
    byte = block[k]
    (marks[Int(byte & 15)] == byte) | ((byte == '-') & (block[k + 1] == '-'))
  })
}

// Whether these four bytes, lowest first, begin with one of the usual ways to the next row.
inline fn starts_next_row(bytes: u32) -> Bool {
  has_prefix(bytes, ",(")
    | has_prefix(bytes, ", (")
    | has_prefix(bytes, ",\n(")
    | has_prefix(bytes, ",\r\n(")
}

inline fn has_prefix(bytes: u32, prefix: [u8]) -> Bool {
  var wanted: u32 = 0, mask: u32 = 0
  for byte in reverse prefix { (wanted, mask) = ((wanted << 8) | byte, (mask << 8) | 0xff) }
  bytes & mask == wanted
}

inline fn find(block: [u8], byte: u8) -> u64 {
  require block.size >= block_size

  masks.bitmask_x64(k => block[k] == byte)
}

// Returns the bytes that follow an odd number of backslashes. `carry` is 1 if the first byte of the
// block does, and is updated for the next block.
inline fn find_escaped(backslashes: u64, edit carry: u64) -> u64 {
  // Subtracting a run of backslashes leaves alternating bits that are in step with its start.
  starts = backslashes & ~carry
  odd_bits = ~even_bits
  signs = (((starts <<% 1) | odd_bits) -% starts) ^ odd_bits
  escaped = signs ^ (backslashes | carry)
  carry = (signs & backslashes) >> 63
  escaped
}

// Returns a mask in which each bit is set if an odd number of those up to it are set in `mask`.
inline fn prefix_xor(mask: u64) -> u64 {
  var result = mask
  for shift in [1, 2, 4, 8, 16, 32] { result ^= result <<% shift }
  result
}
