// How the splitter's state stands to the plain splitter's. Only claims use this.
part of splitter

spec fn Splitter.reading_at(self, at: Int) -> Reading {
  Reading {
    at,
    state: @state,
    open_blocks: @open_blocks,
    is_in_transaction: @transaction is not none,
    statement_at: @statement.offset,
    name_at: @name_at,
    settings: @session.in_force,
    terminator: @session.terminator,
    header: if plain.is_in_rows(@state) { @held } else { [] },
  }
}

// Its reading at the next token, when the lexer has got to `offset` in the dump.
spec fn Splitter.reading_from(self, dump: [u8], offset: Int) -> Reading {
  @reading_at(@lexer.next_token(dump, offset.clamp(0, dump.size)))
}

spec fn Splitter.follows_from(self, dump: [u8], offset: Int) -> Bool {
  appears_at(dump, @held, @statement.offset)
    and @reading_from(dump, offset).is_sound(dump)
    and @search().is_sound(dump, @reading_from(dump, offset))
    and (@mark.header.size == 0 or @session.marked_at > @part_start)
}

spec fn Splitter.marked_reading(self) -> Reading {
  Reading {
    at: @session.marked_at,
    state: if @mark.is_between_rows { :after_row } else { :between },
    statement_at: @mark.statement_at,
    name_at: @mark.name_at,
    settings: @session.marked,
    terminator: @session.marked_terminator,
    header: @mark.header,
  }
}

// How far the search for a part's end has got. Its share begins at `from`, and `marked` is the last
// place in it that has been passed.
spec data Search { from: Int, due: Int, full_at: Int?, marked: Reading? }

spec fn Splitter.search(self) -> Search {
  Search {
    from: @part_start,
    due: @part_start + @sizes.target,
    full_at: if @sizes.limit is some(limit) {
      some(@part_start + limit - @opening_size)
    } else {
      none
    },
    marked: if @session.marked_at > @part_start { some(@marked_reading()) } else { none },
  }
}

spec fn Search.latest(self) -> Int {
  if @marked is some(place) { place.at } else { @from }
}

// From where the next place counts.
spec fn Search.next_due(self) -> Int {
  if @full_at is none { @due } else { @latest() + 1 }
}

// Where the part ends, if the search goes on from this reading.
spec fn Search.end(self, dump: [u8], reading: Reading) -> Reading? {
  opaque

  next = reading.part_end(dump, @next_due())
  full_at = @full_at else return next
  if next is some(place) and place.last_fit(dump, @due, full_at) is some(last) {
    last
  } else {
    @marked
  }
}

// Whether the marked place is a real one, with no other between it and this reading.
spec fn Search.is_sound(self, dump: [u8], reading: Reading) -> Bool {
  opaque

  @latest() <= reading.at
    and if @marked is some(place) {
      @full_at is not none
        and @from < place.at < @due
        and place.may_cut(dump)
        and session.is_in_order(place.settings)
        and place.part_end(dump, place.at + 1) == reading.part_end(dump, place.at + 1)
        and (place.state is :between or is_in_same_insert(place, reading))
    }
}

// Whether no statement has begun since this place between rows.
spec fn is_in_same_insert(place: Reading, reading: Reading) -> Bool {
  not reading.is_in_transaction
    and reading.open_blocks == 0
    and (reading.state is :between
      or (reading.state is :after_row | :after_comma and reading.header == place.header))
}

// Whether the lines that it has counted are this dump's.
spec fn Splitter.has_true_lines(self, dump: [u8]) -> Bool {
  @counted.line == lines.line_at(dump, @counted.offset)
    and (not @sizes.has_labels or @mark.line == lines.line_at(dump, @session.marked_at))
}

// Whether they still are, after some of a piece of it.
spec fn Splitter.keeps_lines(self, earlier: Splitter, dump: [u8], piece: [u8]) -> Bool {
  if lexer.is_piece(dump, earlier.piece_start, piece) and earlier.has_true_lines(dump) {
    @has_true_lines(dump)
  } else {
    true
  }
}

pub spec fn Splitter.reading(self, dump: [u8]) -> Reading { @reading_from(dump, @piece_start) }

// Whether its state fits this dump.
pub spec fn Splitter.follows(self, dump: [u8]) -> Bool {
  @follows_from(dump, @piece_start) and @has_true_lines(dump)
}

// Where the plain splitter ends the part that this one is in.
pub spec fn Splitter.part_end(self, dump: [u8]) -> Reading? { @search().end(dump, @reading(dump)) }

// Whether it finds no end for this part, or not even a place for the next to end at.
pub spec fn is_refused(dump: [u8], sizes: Sizes, part_end: Reading?) -> Bool {
  end = part_end else return true
  sizes.limit is not none
    and end.at < dump.size
    and end.resumed(dump).part_end(dump, end.resume_at() + 1) is none
}

// What this part begins with, if the one before it ends here.
pub spec fn Splitter.opening_after(self, dump: [u8], end: Reading) -> [u8] {
  end.opening(dump, @sizes, @part_number)
}

// Whether it follows the dump, in the part after one that ends here.
pub spec fn Splitter.is_after(self, dump: [u8], end: Reading) -> Bool {
  @follows(dump)
    and end.at < dump.size
    and @part_start == end.resume_at()
    and @opening_size == @opening_after(dump, end).size
    and @part_end(dump) == end.next_end(dump, @sizes, @part_number)
}

// Whether it follows this dump, and the piece comes next in it.
pub spec fn Splitter.is_given(self, dump: [u8], piece: [u8], is_last: Bool) -> Bool {
  @follows(dump) and @is_next(dump, piece, is_last)
}

spec fn Splitter.is_next(self, dump: [u8], piece: [u8], is_last: Bool) -> Bool {
  lexer.is_piece(dump, @piece_start, piece)
    and (not is_last or @piece_start + piece.size == dump.size)
}

// Whether this is what the plain splitter adds and leaves out, if it cuts at `end`.
pub spec fn Seam.is_at(self, end: Reading, opening: [u8]) -> Bool {
  end.at + @gap == end.resume_at() and @ending == end.ending() and @opening == opening
}
