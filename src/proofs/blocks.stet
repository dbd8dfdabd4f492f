// Why the blocks that are sent add up to the plain splitter's parts.
part of blocks

// Whether the parts that have been sent, and those that the scanner will find, are all of them.
spec fn finds_the_rest(scanner: Splitter, contents: [u8], done: [List<u8>], opening: [u8]) -> Bool {
  opaque

  rest = scanner.reading(contents).parts(contents, scanner.sizes, opening, scanner.part_start)
  all = plain.part_texts(contents, scanner.sizes)
  if rest is some(parts) { all == done + parts.map(part => part.text()) } else { all is none }
}

proof fn part_goes_on(
  before: Splitter,
  after: Splitter,
  contents: [u8],
  done: [List<u8>],
  opening: [u8],
) {
  require finds_the_rest(before, contents, done, opening), after.sizes == before.sizes

  spec all = plain.part_texts(contents, before.sizes)
  claim if before.part_end(contents) is none { all is none }
  claim if after.part_start == before.part_start
      and after.part_end(contents) == before.part_end(contents) {
    finds_the_rest(after, contents, done, opening)
  }
}

proof fn part_ends(
  before: Splitter,
  after: Splitter,
  contents: [u8],
  done: [List<u8>],
  opening: [u8],
) {
  require finds_the_rest(before, contents, done, opening), after.sizes == before.sizes
  claim if before.part_end(contents) is some(end) {
    text = opening + plain.excerpt(contents, before.part_start, end.at)
    if end.at == contents.size {
      plain.part_texts(contents, before.sizes) == done + [text]
    } else if after.part_start == end.resume_at()
        and after.reading(contents) == end.resumed(contents) {
      finds_the_rest(after, contents, done + [text + end.ending()], end.opening())
    }
  }

  unfold finds_the_rest(before, contents, done, opening)
  unfold before.reading(contents).parts(contents, before.sizes, opening, before.part_start)
}

// Whether the part so far is its opening and all that has been scanned since.
spec fn has_its_bytes(scanner: Splitter, contents: [u8], opening: [u8], part: [u8]) -> Bool {
  scanner.part_start <= scanner.piece_start <= contents.size
    and part == opening + contents[scanner.part_start..scanner.piece_start]
}

proof fn part_grows(
  scanner: Splitter,
  contents: [u8],
  opening: [u8],
  part: [u8],
  piece: [u8],
  size: Int,
) {
  require has_its_bytes(scanner, contents, opening, part), 0 <= size <= piece.size
  require lexer.is_piece(contents, scanner.piece_start, piece)
  claim part + piece[..size]
    == opening + plain.excerpt(contents, scanner.part_start, scanner.piece_start + size)
}
