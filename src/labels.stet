// The comment that begins a part, and says where the part's share is in the dump.
import ./lines
import ./plain

// That's its words and three numbers.
pub const max_size = 42 + 3 * 20

// `repeated` comes between the label and the share, which begins on `dump_line` of the dump.
pub fn label(part_number: Size, repeated: [u8], dump_line: Size) -> List<u8> {
  claim result == plain.label_text(part_number, 2 + lines.newlines(repeated), dump_line)
  claim result.size <= max_size

  line = 2 + lines.count_newlines(repeated)
  "-- part {part_number}: line {line} here is line {dump_line} of the dump\n".into_bytes()
}

expect label(7, "USE a;\nSET b = 1;\nINSERT t VALUES", 52_310)
  == "-- part 7: line 4 here is line 52310 of the dump\n".bytes
