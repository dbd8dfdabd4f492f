// Why the blocks that are sent add up to the plain splitter's parts.
part of blocks

// The part that has this end, and all those after it.
spec fn parts_from(
  part_end: Reading?,
  contents: [u8],
  sizes: Sizes,
  opening: [u8],
  from: Int,
) -> List<Part>? {
  end = part_end else return none
  share = plain.excerpt(contents, from, end.at)
  if end.at == contents.size { return [Part { opening, share }] }
  later =
    end.resumed(contents).parts(contents, sizes, end.opening(), end.resume_at()) else return none
  [Part { opening, share, ending: end.ending(), ends_between_rows: end.place is :after_row }]
    + later
}

proof fn parts_go_by_end(reading: Reading, contents: [u8], sizes: Sizes, opening: [u8], from: Int) {
  claim reading.parts(contents, sizes, opening, from) == parts_from(
    reading.chosen_end(contents, sizes, opening.size, from),
    contents,
    sizes,
    opening,
    from,
  )
}

// Whether the parts that have been sent, and those that the scanner will find, are all of them.
spec fn finds_the_rest(scanner: Splitter, contents: [u8], done: [List<u8>], opening: [u8]) -> Bool {
  opaque

  rest =
    parts_from(scanner.part_end(contents), contents, scanner.sizes, opening, scanner.part_start)
  all = plain.part_texts(contents, scanner.sizes)
  if rest is some(parts) { all == done + parts.map(part => part.text()) } else { all is none }
}

proof fn part_goes_on(
  before: Splitter,
  after: Splitter,
  contents: [u8],
  done: [List<u8>],
  opening: [u8],
) {
  require finds_the_rest(before, contents, done, opening), after.sizes == before.sizes

  spec all = plain.part_texts(contents, before.sizes)
  claim if splitter.is_refused(contents, before.sizes, before.part_end(contents)) { all is none }
  claim if after.part_start == before.part_start
      and after.part_end(contents) == before.part_end(contents) {
    finds_the_rest(after, contents, done, opening)
  }
}

proof fn part_ends(
  before: Splitter,
  after: Splitter,
  contents: [u8],
  done: [List<u8>],
  opening: [u8],
) {
  require finds_the_rest(before, contents, done, opening), after.sizes == before.sizes
  claim if before.part_end(contents) is some(end) {
    text = opening + plain.excerpt(contents, before.part_start, end.at)
    if end.at == contents.size {
      plain.part_texts(contents, before.sizes) == done + [text]
    } else if after.is_after(contents, end) {
      finds_the_rest(after, contents, done + [text + end.ending()], end.opening())
    }
  }

  unfold finds_the_rest(before, contents, done, opening)
  if before.part_end(contents) is some(end) {
    parts_go_by_end(end.resumed(contents), contents, before.sizes, end.opening(), end.resume_at())
  }
}

// Whether the part so far is its opening and all that has been scanned since.
spec fn has_its_bytes(scanner: Splitter, contents: [u8], opening: [u8], part: [u8]) -> Bool {
  scanner.part_start <= scanner.piece_start <= contents.size
    and part == opening + contents[scanner.part_start..scanner.piece_start]
}

proof fn part_grows(
  scanner: Splitter,
  contents: [u8],
  opening: [u8],
  part: [u8],
  piece: [u8],
  size: Int,
) {
  require has_its_bytes(scanner, contents, opening, part), 0 <= size <= piece.size
  require lexer.is_piece(contents, scanner.piece_start, piece)
  claim part + piece[..size]
    == opening + plain.excerpt(contents, scanner.part_start, scanner.piece_start + size)
}

// What's taken back from a part, without the gap, is the start of the next one's share.
proof fn part_is_divided(contents: [u8], opening: [u8], from: Int, to: Int, unsure: Int, gap: Int) {
  require 0 <= from <= to - unsure, to <= contents.size, 0 <= gap <= unsure

  spec bytes = opening + plain.excerpt(contents, from, to)
  claim bytes[..bytes.size - unsure] == opening + plain.excerpt(contents, from, to - unsure)
  claim bytes[bytes.size - unsure + gap..] == contents[to - unsure + gap..to]
}
