// Why the blocks that are sent add up to the plain splitter's parts.
part of blocks

// Whether `done` and then `part` are what the plain splitter makes of all that has been scanned.
spec fn matches_plain(scanner: Splitter, contents: [u8], done: [List<u8>], part: [u8]) -> Bool {
  opaque

  claim if result and splitter.is_refused(contents, scanner.sizes, scanner.part_end(contents)) {
    plain.part_texts(contents, scanner.sizes) is none
  }

  (opening, from) = (opening_of(scanner, contents, part), share_start(scanner, contents))
  proof unfold finds_the_rest(scanner, contents, done, opening, from)
  has_its_bytes(scanner, contents, opening, from, part)
    and finds_the_rest(scanner, contents, done, opening, from)
}

// Where the part's own bytes begin in the dump. A byte order mark is in the first part's opening.
spec fn share_start(scanner: Splitter, contents: [u8]) -> Int {
  max(scanner.part_start, plain.text_start(contents))
}

spec fn opening_of(scanner: Splitter, contents: [u8], part: [u8]) -> [u8] {
  plain.excerpt(part, 0, part.size - (scanner.piece_start - share_start(scanner, contents)))
}

// Each of the reader's steps has a lemma, which supposes what the splitter claims of that step.
proof fn reading_begins(scanner: Splitter, opening: [u8]) {
  require scanner.part_number == 1, scanner.part_start == 0
  claim every contents: List<u8> {
    if scanner.part_end(contents) == plain.first_end(contents, scanner.sizes)
        and scanner.piece_start == plain.text_start(contents)
        and opening == plain.first_opening(contents, scanner.sizes) {
      matches_plain(scanner, contents, [], opening)
    }
  }
}

proof fn part_goes_on(
  before: Splitter,
  after: Splitter,
  done: [List<u8>],
  part: [u8],
  piece: [u8],
  size: Int,
) {
  require after.sizes == before.sizes, after.part_number == before.part_number
  require after.part_start == before.part_start
  require 0 <= size <= piece.size, after.piece_start == before.piece_start + size
  claim every contents: List<u8> {
    if matches_plain(before, contents, done, part)
        and lexer.is_piece(contents, before.piece_start, piece)
        and after.part_end(contents) == before.part_end(contents) {
      matches_plain(after, contents, done, part + piece[..size])
    }
  }
}

// These two are the part that a cut ends, and as much of the next as has been scanned.
spec fn part_before(cut: Cut, part: [u8], piece: [u8]) -> [u8] {
  bytes = part + plain.excerpt(piece, 0, cut.scanned)
  plain.excerpt(bytes, 0, bytes.size - cut.unsure) + cut.seam.ending
}

spec fn part_after(cut: Cut, part: [u8], piece: [u8]) -> [u8] {
  bytes = part + plain.excerpt(piece, 0, cut.scanned)
  cut.seam.opening + plain.excerpt(bytes, bytes.size - cut.unsure + cut.seam.gap, bytes.size)
}

proof fn part_is_cut(
  before: Splitter,
  after: Splitter,
  done: [List<u8>],
  part: [u8],
  piece: [u8],
  cut: Cut,
) {
  require after.sizes == before.sizes, after.part_number == before.part_number + 1
  require cut.scanned <= piece.size, after.piece_start == before.piece_start + cut.scanned

  spec (ended, begun) = (done + [part_before(cut, part, piece)], part_after(cut, part, piece))
  claim every contents: List<u8> {
    if matches_plain(before, contents, done, part)
        and lexer.is_piece(contents, before.piece_start, piece)
        and before.part_end(contents) is some(end)
        and end.at == after.piece_start - cut.unsure
        and cut.seam.is_at(end, after.opening_after(contents, end))
        and after.is_after(contents, end) {
      matches_plain(after, contents, ended, begun)
    }
  } by {
    (opening, from) = (opening_of(before, contents, part), share_start(before, contents))
    part_ends(before, after, contents, done, opening, from)
    part_grows(before, contents, opening, from, part, piece, cut.scanned)
    part_is_divided(contents, opening, from, after.piece_start, cut.unsure, cut.seam.gap)
  }
}

proof fn last_part_ends(scanner: Splitter, done: [List<u8>], part: [u8], piece: [u8]) {
  claim every contents: List<u8> {
    if matches_plain(scanner, contents, done, part)
        and scanner.is_given(contents, piece, true)
        and scanner.part_end(contents) is some(end)
        and end.at == contents.size {
      plain.part_texts(contents, scanner.sizes) == done + [part + piece]
    }
  } by {
    unfold matches_plain(scanner, contents, done, part)
  }
}

// Whether the parts that have been sent, and those that the scanner will find, are all of them.
// This part has `opening`, and then the dump from the offset `from` on.
spec fn finds_the_rest(
  scanner: Splitter,
  contents: [u8],
  done: [List<u8>],
  opening: [u8],
  from: Int,
) -> Bool {
  opaque

  end = scanner.part_end(contents)
  rest = plain.parts_from(end, contents, scanner.sizes, scanner.part_number, opening, from)
  all = plain.part_texts(contents, scanner.sizes)
  plain.could_end(end, contents, from)
    and if rest is some(parts) { all == done + parts.map(part => part.text()) } else { all is none }
}

proof fn part_ends(
  before: Splitter,
  after: Splitter,
  contents: [u8],
  done: [List<u8>],
  opening: [u8],
  from: Int,
) {
  require finds_the_rest(before, contents, done, opening, from), after.sizes == before.sizes
  claim if before.part_end(contents) is some(end) {
    text = opening + plain.excerpt(contents, from, end.at)
    from <= end.at
      and if end.at == contents.size {
        plain.part_texts(contents, before.sizes) == done + [text]
      } else if after.is_after(contents, end) and after.part_number == before.part_number + 1 {
        next_opening = after.opening_after(contents, end)
        finds_the_rest(
          after,
          contents,
          done + [text + end.ending()],
          next_opening,
          after.part_start,
        )
      }
  }

  unfold finds_the_rest(before, contents, done, opening, from)
}

// Whether the part so far is its opening and all that has been scanned since `from`.
spec fn has_its_bytes(
  scanner: Splitter,
  contents: [u8],
  opening: [u8],
  from: Int,
  part: [u8],
) -> Bool {
  0 <= from <= scanner.piece_start <= contents.size
    and part == opening + contents[from..scanner.piece_start]
}

proof fn part_grows(
  scanner: Splitter,
  contents: [u8],
  opening: [u8],
  from: Int,
  part: [u8],
  piece: [u8],
  size: Int,
) {
  require has_its_bytes(scanner, contents, opening, from, part), 0 <= size <= piece.size
  require lexer.is_piece(contents, scanner.piece_start, piece)
  claim part + piece[..size] == opening + plain.excerpt(contents, from, scanner.piece_start + size)
}

// What's taken back from a part, without the gap, is the start of the next one's share.
proof fn part_is_divided(contents: [u8], opening: [u8], from: Int, to: Int, unsure: Int, gap: Int) {
  require 0 <= from <= to - unsure, to <= contents.size, 0 <= gap <= unsure

  spec bytes = opening + plain.excerpt(contents, from, to)
  claim bytes[..bytes.size - unsure] == opening + plain.excerpt(contents, from, to - unsure)
  claim bytes[bytes.size - unsure + gap..] == contents[to - unsure + gap..to]
}
