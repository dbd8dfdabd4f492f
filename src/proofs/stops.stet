// Why the masks of a window have the bits that reading it a byte at a time would give.
part of stops

// Each of these says what a mask of the block at `at` holds.
spec fn has_bytes(mask: u64, text: [u8], at: Int, byte: u8) -> Bool {
  opaque
  every j in 0..64 { has_bit(mask, j) == (text.get(at + j) == byte) }
}

spec fn has_marks(mask: u64, text: [u8], at: Int, quote: u8) -> Bool {
  opaque
  every j in 0..64 { has_bit(mask, j) == is_mark(text, at + j, quote) }
}

spec fn has_flips(mask: u64, text: [u8], at: Int, strings: Strings) -> Bool {
  opaque
  every j in 0..64 {
    has_bit(mask, j) == (strings.is_open(text, at + j + 1) != strings.is_open(text, at))
  }
}

spec fn has_stops(mask: u64, text: [u8], at: Int, strings: Strings) -> Bool {
  opaque
  every j in 0..64 { has_bit(mask, j) == strings.is_stop(text, at + j) }
}

// It has the block's backslashes, or is the mask before it if the block has nothing else.
spec fn has_backslashes(mask: u64, before: u64, text: [u8], at: Int) -> Bool {
  opaque
  mask != u64.max_value()
    and (has_bytes(mask, text, at, '\\')
      or (mask == before and has_bytes(u64.max_value(), text, at, '\\')))
}

spec fn all_bits(is_set: Bool) -> u64 {
  if is_set { u64.max_value() } else { 0 }
}

spec fn carries_escape(backslashes: u64, text: [u8], at: Int, strings: Strings) -> Bool {
  opaque
  escapes_next(backslashes) == u64(strings.is_escaped(text, at))
}

proof fn block_is_found(text: [u8], at: Int, block: [u8], quote: u8) {
  require 0 <= at, at + 65 <= text.size, block.size == 65, block == text[at..at + 65]
  claim has_bytes(find(block, quote), text, at, quote)
  claim has_bytes(find(block, '\\'), text, at, '\\')
  claim has_marks(find_marks(block, quote), text, at, quote)
}

proof fn escapes_alternate(backslashes: u64, carry: u64) {
  require carry <= 1

  spec escaped = find_escaped(backslashes, carry)
  claim has_bit(escaped, 0) == (carry == 1) by bits
  claim every j in 1..64 {
    has_bit(escaped, j) == (has_bit(backslashes, j - 1) and not has_bit(escaped, j - 1))
  } by bits

  claim if backslashes != u64.max_value() {
    escapes_next(backslashes) == u64(has_bit(backslashes, 63) and not has_bit(escaped, 63))
  } by bits
}

proof fn escapes_are_found(backslashes: u64, escaped: u64, text: [u8], at: Int, strings: Strings) {
  require has_bytes(backslashes, text, at, '\\'),
    has_bit(escaped, 0) == strings.is_escaped(text, at),
    strings.origin <= at
  require every j in 1..64 {
    has_bit(escaped, j) == (has_bit(backslashes, j - 1) and not has_bit(escaped, j - 1))
  }

  claim every j in 0..64 { has_bit(escaped, j) == strings.is_escaped(text, at + j) }
}

proof fn backslashes_pair_off(text: [u8], at: Int, strings: Strings) {
  require has_bytes(u64.max_value(), text, at, '\\'), strings.origin <= at
  claim strings.is_escaped(text, at + 64) == strings.is_escaped(text, at)
  claim every j in 0..64 { text.get(at + j) == '\\' }

  prove every j in 0..65 {
    strings.is_escaped(text, at + j) == (strings.is_escaped(text, at) != (j % 2 == 1))
  }
}

proof fn strings_are_found(
  quotes: u64,
  backslashes: u64,
  before: u64,
  text: [u8],
  at: Int,
  strings: Strings,
) {
  require strings.origin <= at, strings.quote is '\'' | '"'
  require has_bytes(quotes, text, at, strings.quote), has_backslashes(backslashes, before, text, at)
  require carries_escape(before, text, at, strings)

  spec escaped = find_escaped(backslashes, escapes_next(before))
  claim has_flips(prefix_xor(quotes & ~escaped), text, at, strings)
  claim carries_escape(backslashes, text, at + 64, strings)

  if has_bytes(backslashes, text, at, '\\') {
    escapes_alternate(backslashes, escapes_next(before))
    escapes_are_found(backslashes, escaped, text, at, strings)
  } else {
    backslashes_pair_off(text, at, strings)
  }
}

proof fn stops_are_found(
  found: u64,
  flips: u64,
  open_string: u64,
  text: [u8],
  at: Int,
  strings: Strings,
) {
  require strings.origin <= at, strings.quote is '\'' | '"'
  require has_marks(found, text, at, strings.quote), has_flips(flips, text, at, strings)
  require open_string == all_bits(strings.is_open(text, at))

  spec in_string = flips ^ open_string
  claim has_stops(found & ~in_string, text, at, strings)
  claim u64(0) -% (in_string >> 63) == all_bits(strings.is_open(text, at + 64))
}

// A mask that's shifted down to `from` shows the first stop from there on in its block.
proof fn first_in_block(found: u64, text: [u8], at: Int, strings: Strings, from: Int) {
  require has_stops(found, text, at, strings), 0 <= from < 64

  spec here = found >> from
  spec first = if here == 0 { at + 64 } else { at + from + masks.first_set_bit(here) }
  claim strings.is_clear(text, at + from, first)
  claim here == 0 or (strings.is_stop(text, first) and first < at + 64)
}

proof fn blocks_are_clear(stops: Stops, text: [u8], from: Int, to: Int) {
  require stops.is_for(text), 0 <= from <= to <= stops.block_count()
  require every k in from..to { not has_bit(stops.blocks_with_stops, k) }
  decreases to - from
  claim stops.strings().is_clear(text, stops.start + from * 64, stops.start + to * 64)

  if from < to {
    prove not has_bit(stops.blocks_with_stops, from)
    blocks_are_clear(stops, text, from + 1, to)
  }
}

// The first stop in the window's blocks after this one.
proof fn first_after_block(stops: Stops, text: [u8], block: Int) {
  require stops.is_for(text), 0 <= block < stops.block_count()

  spec later = (stops.blocks_with_stops >> block) >> 1
  spec next_block = block + 1 + masks.first_set_bit(later)
  spec from = stops.start + block * 64 + 64
  claim if later == 0 {
    stops.strings().is_clear(text, from, stops.end)
  } else {
    next_block < stops.block_count()
  }

  claim if later != 0 {
    first = stops.start + next_block * 64 + masks.first_set_bit(stops.found[next_block])
    first < stops.end
      and stops.strings().is_clear(text, from, first)
      and stops.strings().is_stop(text, first)
  }

  prove every j in 0..64 {
    has_bit(later, j) == has_bit(stops.blocks_with_stops, block + 1 + j)
  }

  blocks_are_clear(stops, text, block + 1, min(next_block, stops.block_count()))
  if later != 0 {
    first_in_block(stops.found[next_block], text, stops.start + next_block * 64, stops.strings(), 0)
  }
}

spec fn Stops.block_count(self) -> Int { (@end - @start) / 64 }

// Whether its window, and what it carries into the next one, are right for this text.
pub spec fn Stops.is_for(self, text: [u8]) -> Bool {
  @quote is '\'' | '"'
    and @origin <= @start <= @end
    and @end == @start + @block_count() * 64
    and @block_count() <= 64
    and (@start == @end or @end + lookahead <= text.size)
    and (every k in 0..@block_count() { has_stops(@found[k], text, @start + k * 64, @strings()) })
    and (@start == @end or every k in 0..64 {
      has_bit(@blocks_with_stops, k) == (k < @block_count() and @found[k] != 0)
    })
    and @open_string == all_bits(@strings().is_open(text, @end))
    and @backslashes[0] != u64.max_value()
    and carries_escape(@backslashes[0], text, @end, @strings())
}
