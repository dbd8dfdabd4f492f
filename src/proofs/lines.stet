// Why lines can be counted a block or a piece at a time.
part of lines

spec fn low_bits(mask: u64, count: Int) -> u64 {
  if 0 <= count < 64 { mask & ((u64(1) << count) - 1) } else { mask }
}

proof fn one_more_bit(mask: u64, k: Int) {
  require 0 <= k < 64
  claim low_bits(mask, k + 1).count_ones() == low_bits(mask, k).count_ones() + Int((mask >> k) & 1)
}

proof fn ones_are_newlines(mask: u64, block: [u8], count: Int) {
  require 0 <= count <= 64, block.size == 64
  require every k in 0..64 { ((mask >> k) & 1 == 1) == (block[k] == '\n') }
  claim low_bits(mask, count).count_ones() == newlines(block[..count])

  if count > 0 {
    ones_are_newlines(mask, block, count - 1)
    one_more_bit(mask, count - 1)
  }
}

pub proof fn lines_add_up(text: [u8], from: Int, to: Int) {
  claim if 0 <= from <= to <= text.size {
    line_at(text, to) == line_at(text, from) + newlines(text[from..to])
  }
}
