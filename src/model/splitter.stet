// How the splitter's state stands to the plain splitter's. Only claims use this.
part of splitter

spec fn Splitter.reading_at(self, at: Int) -> Reading {
  Reading {
    at,
    place: @place,
    open_blocks: @open_blocks,
    is_in_transaction: @transaction is not none,
    statement_at: @statement.offset,
    name_at: @name_at,
    settings: @session.in_force,
    terminator: @session.terminator,
    header: if plain.is_in_rows(@place) { @held } else { [] },
  }
}

// Its reading at the next token, when the lexer has got to `offset` in the dump.
spec fn Splitter.reading_from(self, dump: [u8], offset: Int) -> Reading {
  @reading_at(@lexer.next_token(dump, offset.clamp(0, dump.size)))
}

spec fn Splitter.follows_from(self, dump: [u8], offset: Int) -> Bool {
  appears_at(dump, @held, @statement.offset) and @reading_from(dump, offset).is_sound(dump)
}

// Where the lexer goes on from, between two pieces.
spec fn Splitter.offset(self, dump: [u8]) -> Int {
  if @piece_start == 0 { plain.text_start(dump) } else { @piece_start }
}

pub spec fn Splitter.reading(self, dump: [u8]) -> Reading { @reading_from(dump, @offset(dump)) }

// Whether its state fits this dump.
pub spec fn Splitter.follows(self, dump: [u8]) -> Bool { @follows_from(dump, @offset(dump)) }

// Where the plain splitter ends the part that this one is in.
pub spec fn Splitter.part_end(self, dump: [u8]) -> Reading? {
  @reading(dump).part_end(dump, @part_start + @sizes.target)
}

// Whether it follows this dump, and the piece comes next in it.
pub spec fn Splitter.is_given(self, dump: [u8], piece: [u8], is_last: Bool) -> Bool {
  @follows(dump)
    and lexer.is_piece(dump, @piece_start, piece)
    and (not is_last or @piece_start + piece.size == dump.size)
}

// Whether this cut, in the piece that begins at `start`, is the plain splitter's at `end`.
pub spec fn Cut.is_at(self, start: Int, end: Reading) -> Bool {
  start + @at == end.at
    and start + @resume_at == end.resume_at()
    and @ending == end.ending()
    and @opening == end.opening()
}
