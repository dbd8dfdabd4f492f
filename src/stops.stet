// Finds the bytes outside strings that matter in an insert's rows, which are called stops.
//
// It works out a bit for each byte of a window of the text, with no branch that depends on the
// bytes. It follows the strings in one kind of quote, and any other quote is a stop.
part model/stops, proofs/stops

import masks

const block_size = 64
const max_blocks = 64
const odd_bits: u64 = 0xaaaa_aaaa_aaaa_aaaa

// A stop has at least this many bytes after it.
pub const lookahead = 4

// The stops, apart from `--`. Each is at the index that its low four bits give, so that one shuffle
// finds them all.
const marks: [u8; 16] = ['`', 0, '"', 0, 0, 0, 0, '\'', '(', ')', 0, 0, '\\', 0, 0, '/']

type BlockCount = Int where 1 <= it <= max_blocks

// Little is wasted if the reading soon ends, since the window starts small and then doubles.
const first_block_count = 2

pub type Stops {
  pub readonly start: Size = 0,  // of the window
  end: Size = 0,
  next_block_count: BlockCount = first_block_count,
  quote: u8 = '\'',
  found: [u64; max_blocks] = [0; max_blocks],
  blocks_with_stops: u64 = 0,
  open_string: u64 = 0,  // all ones if the window ends in a string
  quotes: [u64; max_blocks] = [0; max_blocks],
  backslashes: [u64; max_blocks + 1] = [0; max_blocks + 1],  // from the block before the window on
  origin: ProofOnly<Size> = proof_only(0),                   // where it last started again
}

pub fn Stops.new() -> Stops {
  claim every text: List<u8> { result.is_for(text) }

  Stops {}
}

pub spec fn Stops.strings(self) -> Strings { Strings { quote: @quote, origin: @origin } }

// Goes on from `at`, which is just after a `(` that's outside any string.
pub inline fn Stops.enter_row(edit self, at: Size) {
  claim every text: List<u8> {
    if (old self).is_for(text) {
      @is_for(text)
        and if text.get(at - 1) == '(' {
          not @strings().is_open(text, at) and not @strings().is_escaped(text, at)
        }
    }
  }

  claim @start <= at

  offset = at - 1 - @start
  is_in_step = 0 <= offset and at <= @end and (@found[offset >> 6] >> (offset & 63)) & 1 == 1
  if not is_in_step { @restart(at) }
}

// Goes on from the quote at `text[at]`, and follows that kind.
pub inline fn Stops.switch_quote(edit self, text: [u8], at: Size) {
  claim @strings() == Strings { quote: text[at], origin: at } and @start == at
  claim if text[at] is '\'' | '"' { @is_for(text) }

  (@quote, @next_block_count) = (text[at], first_block_count)
  @restart(at)
}

inline fn Stops.restart(edit self, at: Size) {
  (@start, @end, @open_string) = (at, at, 0)
  @backslashes[0] = 0
  @origin = proof_only(at)
}

// Returns the first stop from `from` on, or none if there's none before the text's last bytes.
pub inline fn Stops.next(edit self, text: [u8], from: Size) -> Size? {
  proved require @is_for(text), @start <= from
  claim @is_for(text) and @strings() == (old self).strings()
  claim if result is some(stop) {
    from <= stop
      and @start <= stop
      and stop + lookahead < text.size
      and @strings().is_stop(text, stop)
      and @strings().is_clear(text, from, stop)
  }

  var at = from
  loop {
    invariant @start <= at and from <= at and @strings().is_clear(text, from, at)

    if at < @end {
      offset = at - @start
      block = offset >> 6
      here = @found[block] >> (offset & 63)
      proof first_in_block(@found[block], text, @start + block * 64, @strings(), offset & 63)
      if here != 0 { return at + masks.first_set_bit(here) }
      later = (@blocks_with_stops >> block) >> 1
      proof first_after_block(self, text, block)
      if later != 0 {
        next_block = block + 1 + masks.first_set_bit(later)
        return @start + next_block * block_size + masks.first_set_bit(@found[next_block])
      }

      at = @end
    }

    count = min(@next_block_count, (text.size - lookahead - @end) / block_size)
    if count <= 0 { return none }
    @read_window(text, count)
  }
}

// Moves the window on to the next `count` blocks.
simd fn Stops.read_window(edit self, text: [u8], count: BlockCount) {
  proved require @is_for(text), @end + count * block_size + lookahead <= text.size
  claim @is_for(text) and @strings() == (old self).strings() and @start == old @end

  spec (strings, base) = (@strings(), @end)
  window = text[@end..@end + count * block_size + 1]
  quote = @quote
  var last_backslashes = @backslashes[0]
  for k in 0..count {
    // This pass finds each block's quotes, marks and backslashes, whether or not in a string.
    invariant every i in 0..k {
      has_bytes(@quotes[i], text, base + i * 64, quote)
        and has_marks(@found[i], text, base + i * 64, quote)
    }

    invariant every i in 0..k {
      has_backslashes(@backslashes[i + 1], @backslashes[i], text, base + i * 64)
    }

    invariant last_backslashes == @backslashes[k] and last_backslashes != u64.max_value()

    block = window[k * block_size..k * block_size + block_size + 1]
    proof block_is_found(text, base + k * 64, block, quote)
    @quotes[k] = find(block, quote)
    @found[k] = find_marks(block, quote)

    // A block of nothing else escapes the next byte only if the block before it would have.
    backslashes = find(block, '\\')
    if backslashes != u64.max_value() { last_backslashes = backslashes }
    @backslashes[k + 1] = last_backslashes
  }

  // A doubled quote closes its string and opens another, which comes to the same thing.
  for k in 0..count {
    invariant every i in 0..k { has_flips(@quotes[i], text, base + i * 64, strings) }

    // The mask before a block says whether its first byte is escaped.
    invariant carries_escape(@backslashes[k], text, base + k * 64, strings)

    proof strings_are_found(
      @quotes[k],
      @backslashes[k + 1],
      @backslashes[k],
      text,
      base + k * 64,
      strings,
    )
    escaped = find_escaped(@backslashes[k + 1], escapes_next(@backslashes[k]))
    @quotes[k] = prefix_xor(@quotes[k] & ~escaped)
  }

  var open_string = @open_string, blocks_with_stops: u64 = 0
  for k in 0..count {
    invariant every i in 0..k { has_stops(@found[i], text, base + i * 64, strings) }
    invariant every i in 0..64 { has_bit(blocks_with_stops, i) == (i < k and @found[i] != 0) }

    // All that one block passes to the next is whether a string is open.
    invariant open_string == all_bits(strings.is_open(text, base + k * 64))

    proof stops_are_found(@found[k], @quotes[k], open_string, text, base + k * 64, strings)
    in_string = @quotes[k] ^ open_string
    open_string = u64(0) -% (in_string >> 63)
    @found[k] &= ~in_string
    blocks_with_stops |= u64(@found[k] != 0) << k
  }

  (@open_string, @blocks_with_stops) = (open_string, blocks_with_stops)
  @backslashes[0] = last_backslashes
  (@start, @end) = (@end, @end + count * block_size)
  @next_block_count = min(2 * count, max_blocks)
}

inline fn find(block: [u8], byte: u8) -> u64 {
  require block.size >= block_size
  claim every k in 0..64 { has_bit(result, k) == (block[k] == byte) }

  masks.bitmask_x64(k => block[k] == byte)
}

inline fn find_marks(block: [u8], quote: u8) -> u64 {
  require block.size > block_size
  claim every k in 0..64 { has_bit(result, k) == is_mark(block, k, quote) }

  masks.bitmask_x64(k => {
    byte = block[k]
    ((marks[Int(byte & 15)] == byte) & (byte != quote)) | ((byte == '-') & (block[k + 1] == '-'))
  })
}

// Subtracting a run of backslashes leaves alternating bits that are in step with its start.
inline fn alternate(starts: u64) -> u64 { (((starts <<% 1) | odd_bits) -% starts) ^ odd_bits }

// Returns the bytes that follow an odd number of backslashes. `carry` is 1 if the first byte does.
inline fn find_escaped(backslashes: u64, carry: u64) -> u64 {
  alternate(backslashes & ~carry) ^ (backslashes | carry)
}

// Returns 1 if the block ends with an odd number of backslashes.
inline fn escapes_next(backslashes: u64) -> u64 { (alternate(backslashes) & backslashes) >> 63 }

// Returns a mask in which each bit is set if an odd number of those up to it are set in `mask`.
inline fn prefix_xor(mask: u64) -> u64 {
  claim every k in 0..64 {
    has_bit(result, k) == (has_bit(result, k - 1) != has_bit(mask, k))
  }

  var result = mask ^ (mask <<% 1)
  result ^= result <<% 2
  result ^= result <<% 4
  result ^= result <<% 8
  result ^= result <<% 16
  result ^ (result <<% 32)
}
