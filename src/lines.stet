// Counts lines, so that a flaw or a label can say where it is. Every byte of a dump comes through
// here.
import masks

pub inline fn count_newlines(text: [u8]) -> Size {
  // A short statement isn't worth a call.
  if text.size < 64 { text.count(byte => byte == '\n') } else { count_in_blocks(text) }
}

simd fn count_in_blocks(text: [u8]) -> Size {
  var count: Size = 0, at: Size = 0
  while at + 64 <= text.size {
    block = text[at..at + 64]
    count += masks.bitmask_x64(k => block[k] == '\n').count_ones()
    at += 64
  }

  count + text[at..].count(byte => byte == '\n')
}

test "it agrees with counting a byte at a time" (line: List<u8>, copies: u8) {
  text = List.filled(copies, line).flat_map(bytes => concat([bytes, "\n"]))
  expect count_newlines(text) == text.count(byte => byte == '\n')
}
