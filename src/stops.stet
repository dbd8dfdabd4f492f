// Finds the bytes outside strings that matter in an insert's rows, which are called stops.
//
// It works out a bit for each byte of a window of the text, with no branch that depends on the
// bytes. It follows the strings in one kind of quote, and any other quote is a stop.
import masks

const block_size = 64
const max_blocks = 64
const odd_bits: u64 = 0xaaaa_aaaa_aaaa_aaaa

// A stop has at least this many bytes after it.
pub const lookahead = 4

// The stops, apart from `--`. Each is at the index that its low four bits give, so that one shuffle
// finds them all.
const marks: [u8; 16] = ['`', 0, '"', 0, 0, 0, 0, '\'', '(', ')', 0, 0, '\\', 0, 0, '/']

type BlockCount = Int where 1 <= it <= max_blocks

// Little is wasted if the reading soon ends, since the window starts small and then doubles.
const first_block_count = 2

pub type Stops {
  start: Size = 0,  // of the window
  end: Size = 0,
  next_block_count: BlockCount = first_block_count,
  quote: u8 = '\'',
  found: [u64; max_blocks] = [0; max_blocks],
  blocks_with_stops: u64 = 0,
  open_string: u64 = 0,  // all ones if the window ends in a string
  quotes: [u64; max_blocks] = [0; max_blocks],
  backslashes: [u64; max_blocks + 1] = [0; max_blocks + 1],  // from the block before the window on
}

pub fn Stops.new() -> Stops { Stops {} }

// Goes on from `at`, which is just after a `(` that's outside any string.
pub inline fn Stops.enter_row(edit self, at: Size) {
  offset = at - 1 - @start
  is_in_step = 0 <= offset and at <= @end and (@found[offset >> 6] >> (offset & 63)) & 1 == 1
  if not is_in_step { @restart(at) }
}

// Goes on from the quote at `text[at]`, and follows that kind.
pub inline fn Stops.switch_quote(edit self, text: [u8], at: Size) {
  (@quote, @next_block_count) = (text[at], first_block_count)
  @restart(at)
}

inline fn Stops.restart(edit self, at: Size) {
  (@start, @end, @open_string) = (at, at, 0)
  @backslashes[0] = 0
}

// Returns the first stop from `from` on, or none if there's none before the text's last bytes.
pub inline fn Stops.next(edit self, text: [u8], from: Size) -> Size? {
  var at = from
  loop {
    if at < @end {
      offset = at - @start
      block = offset >> 6
      here = @found[block] >> (offset & 63)
      if here != 0 { return at + masks.first_set_bit(here) }
      later = (@blocks_with_stops >> block) >> 1
      if later != 0 {
        next_block = block + 1 + masks.first_set_bit(later)
        return @start + next_block * block_size + masks.first_set_bit(@found[next_block])
      }

      at = @end
    }

    count = min(@next_block_count, (text.size - lookahead - @end) / block_size)
    if count <= 0 { return none }
    @read_window(text, count)
  }
}

// Moves the window on to the next `count` blocks.
simd fn Stops.read_window(edit self, text: [u8], count: BlockCount) {
  window = text[@end..@end + count * block_size + 1]
  quote = @quote
  var last_backslashes = @backslashes[0]
  for k in 0..count {
    block = window[k * block_size..k * block_size + block_size + 1]
    @quotes[k] = find(block, quote)
    @found[k] = find_marks(block, quote)

    // A block of nothing else escapes the next byte only if the block before it would have.
    backslashes = find(block, '\\')
    if backslashes != u64.max_value() { last_backslashes = backslashes }
    @backslashes[k + 1] = last_backslashes
  }

  // A doubled quote closes its string and opens another, which comes to the same thing.
  for k in 0..count {
    escaped = find_escaped(@backslashes[k + 1], escapes_next(@backslashes[k]))
    @quotes[k] = prefix_xor(@quotes[k] & ~escaped)
  }

  var open_string = @open_string, blocks_with_stops: u64 = 0
  for k in 0..count {
    in_string = @quotes[k] ^ open_string
    open_string = u64(0) -% (in_string >> 63)
    @found[k] &= ~in_string
    blocks_with_stops |= u64(@found[k] != 0) << k
  }

  (@open_string, @blocks_with_stops) = (open_string, blocks_with_stops)
  @backslashes[0] = last_backslashes
  (@start, @end) = (@end, @end + count * block_size)
  @next_block_count = min(2 * count, max_blocks)
}

inline fn find(block: [u8], byte: u8) -> u64 {
  require block.size >= block_size

  masks.bitmask_x64(k => block[k] == byte)
}

inline fn find_marks(block: [u8], quote: u8) -> u64 {
  require block.size > block_size

  masks.bitmask_x64(k => {
    byte = block[k]
    ((marks[Int(byte & 15)] == byte) & (byte != quote)) | ((byte == '-') & (block[k + 1] == '-'))
  })
}

// Subtracting a run of backslashes leaves alternating bits that are in step with its start.
inline fn alternate(starts: u64) -> u64 { (((starts <<% 1) | odd_bits) -% starts) ^ odd_bits }

// Returns the bytes that follow an odd number of backslashes. `carry` is 1 if the first byte does.
inline fn find_escaped(backslashes: u64, carry: u64) -> u64 {
  alternate(backslashes & ~carry) ^ (backslashes | carry)
}

// Returns 1 if the block ends with an odd number of backslashes.
inline fn escapes_next(backslashes: u64) -> u64 { (alternate(backslashes) & backslashes) >> 63 }

// Returns a mask in which each bit is set if an odd number of those up to it are set in `mask`.
inline fn prefix_xor(mask: u64) -> u64 {
  var result = mask ^ (mask <<% 1)
  result ^= result <<% 2
  result ^= result <<% 4
  result ^= result <<% 8
  result ^= result <<% 16
  result ^ (result <<% 32)
}
