// Counts lines, so that a flaw or a label can say where it is. Every byte of a dump comes through
// here.
part proofs/lines

import masks

pub spec fn newlines(text: [u8]) -> Int { text.count(byte => byte == '\n') }

// The line that `text[at]` is on.
pub spec fn line_at(text: [u8], at: Int) -> Int {
  opaque

  1 + newlines(text[..at.clamp(0, text.size)])
}

pub inline fn count_newlines(text: [u8]) -> Size {
  claim result == newlines(text)

  // A short statement isn't worth a call.
  if text.size < 64 { text.count(byte => byte == '\n') } else { count_in_blocks(text) }
}

simd fn count_in_blocks(text: [u8]) -> Size {
  claim result == newlines(text)

  var count: Size = 0, at: Size = 0
  while at + 64 <= text.size {
    invariant at <= text.size and count == newlines(text[..at])

    block = text[at..at + 64]
    mask = masks.bitmask_x64(k => block[k] == '\n')
    proof ones_are_newlines(mask, block, 64)
    count += mask.count_ones()
    at += 64
  }

  count + text[at..].count(byte => byte == '\n')
}

test "it agrees with counting a byte at a time" (line: List<u8>, copies: u8) {
  text = List.filled(copies, line).flat_map(bytes => concat([bytes, "\n"]))
  expect count_newlines(text) == text.count(byte => byte == '\n')
}
