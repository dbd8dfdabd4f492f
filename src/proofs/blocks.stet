// Why the blocks that are sent add up to the plain splitter's parts.
part of blocks

// Whether the parts that have been sent, and those that the scanner will find, are all of them.
// This part has `opening`, and then the dump from the offset `from` on.
spec fn finds_the_rest(
  scanner: Splitter,
  contents: [u8],
  done: [List<u8>],
  opening: [u8],
  from: Int,
) -> Bool {
  opaque

  end = scanner.part_end(contents)
  rest = plain.parts_from(end, contents, scanner.sizes, scanner.part_number, opening, from)
  all = plain.part_texts(contents, scanner.sizes)
  plain.could_end(end, contents, from)
    and if rest is some(parts) { all == done + parts.map(part => part.text()) } else { all is none }
}

proof fn part_goes_on(
  before: Splitter,
  after: Splitter,
  contents: [u8],
  done: [List<u8>],
  opening: [u8],
  from: Int,
) {
  require finds_the_rest(before, contents, done, opening, from), after.sizes == before.sizes

  spec all = plain.part_texts(contents, before.sizes)
  claim if splitter.is_refused(contents, before.sizes, before.part_end(contents)) { all is none }
  claim if after.part_number == before.part_number
      and after.part_end(contents) == before.part_end(contents) {
    finds_the_rest(after, contents, done, opening, from)
  }
}

proof fn part_ends(
  before: Splitter,
  after: Splitter,
  contents: [u8],
  done: [List<u8>],
  opening: [u8],
  from: Int,
) {
  require finds_the_rest(before, contents, done, opening, from), after.sizes == before.sizes
  claim if before.part_end(contents) is some(end) {
    text = opening + plain.excerpt(contents, from, end.at)
    from <= end.at
      and if end.at == contents.size {
        plain.part_texts(contents, before.sizes) == done + [text]
      } else if after.is_after(contents, end) and after.part_number == before.part_number + 1 {
        next_opening = after.opening_after(contents, end)
        finds_the_rest(
          after,
          contents,
          done + [text + end.ending()],
          next_opening,
          after.part_start,
        )
      }
  }

  unfold finds_the_rest(before, contents, done, opening, from)
}

// Whether the part so far is its opening and all that has been scanned since `from`.
spec fn has_its_bytes(
  scanner: Splitter,
  contents: [u8],
  opening: [u8],
  from: Int,
  part: [u8],
) -> Bool {
  0 <= from <= scanner.piece_start <= contents.size
    and part == opening + contents[from..scanner.piece_start]
}

proof fn part_grows(
  scanner: Splitter,
  contents: [u8],
  opening: [u8],
  from: Int,
  part: [u8],
  piece: [u8],
  size: Int,
) {
  require has_its_bytes(scanner, contents, opening, from, part), 0 <= size <= piece.size
  require lexer.is_piece(contents, scanner.piece_start, piece)
  claim part + piece[..size] == opening + plain.excerpt(contents, from, scanner.piece_start + size)
}

// What's taken back from a part, without the gap, is the start of the next one's share.
proof fn part_is_divided(contents: [u8], opening: [u8], from: Int, to: Int, unsure: Int, gap: Int) {
  require 0 <= from <= to - unsure, to <= contents.size, 0 <= gap <= unsure

  spec bytes = opening + plain.excerpt(contents, from, to)
  claim bytes[..bytes.size - unsure] == opening + plain.excerpt(contents, from, to - unsure)
  claim bytes[bytes.size - unsure + gap..] == contents[to - unsure + gap..to]
}
