// Why each pass of the splitter's loop is one step of the plain splitter.
part of splitter

// Whether it has got to `piece[at]`, and is still bound for the part's end that `first` was.
spec fn Splitter.is_in_step(self, dump: [u8], at: Int, first: Splitter) -> Bool {
  @follows_from(dump, @piece_start + at)
    and @reading_from(dump, @piece_start + at).part_end(dump, @part_start + @sizes.target)
      == first.part_end(dump)
}

spec fn Splitter.sees(self, token: Token, piece: [u8], at: Int, to: Int) -> Bool {
  0 <= at < piece.size and @reading_at(at).lexeme(piece) == Lexeme { token, from: at, to: to }
}

// Whether the plain splitter cuts, goes on or refuses the dump as this one does at the token.
spec fn Splitter.steps_as_plain(
  self,
  dump: [u8],
  token: Token,
  piece: [u8],
  at: Int,
  to: Int,
) -> Bool {
  require lexer.is_piece(dump, @piece_start, piece), 0 <= at < to <= piece.size

  (start, due) = (@piece_start, @part_start + @sizes.target)
  reading = @reading_at(start + at)
  if start + at >= due and @may_cut_before(token) {
    return reading.part_end(dump, due) == reading and reading.resumed(dump).is_sound(dump)
  }

  seen = Lexeme { token, from: start + at, to: start + to }
  changed = reading.with_token(dump, seen) else return reading.part_end(dump, due) is none
  next_at = lexer.token_after(dump, lexer.whole_lexeme(dump, start, piece, token, at, to))
  lexer.may_begin(token, piece[at])
    and reading.leads_to(Reading { ..changed, at: next_at }, dump, due)
}

proof fn token_is_seen(
  splitter: Splitter,
  dump: [u8],
  token: Token,
  piece: [u8],
  at: Int,
  to: Int,
) {
  spec start = splitter.piece_start
  spec reading = splitter.reading_at(start + at)

  require lexer.is_in_view(dump, start, piece, at), reading.is_sound(dump)
  require splitter.sees(token, piece, at, to)

  claim splitter.steps_as_plain(dump, token, piece, at, to)

  (seen, whole) = (Lexeme { token, from: start + at, to: start + to }, reading.lexeme(dump))
  lexer.lookahead_shows_token(dump, start, piece, at, reading.terminator)
  lexer.lookahead_shows_terminator(dump, start, piece, at)
  plain.step_is_sound(reading, dump)
  boundary_is_seen(reading, dump)
  prove reading.with_token(dump, seen) == reading.with_token(dump, whole) by {
    unfold reading.with_token(dump, seen)
    unfold reading.with_token(dump, whole)
  }

  prove if reading.with_token(dump, seen) is not none {
    lexer.may_begin(token, piece[at])
      and whole == lexer.whole_lexeme(dump, start, piece, token, at, to)
  } by {
    unfold reading.with_token(dump, seen)
    prove piece[at..to][0] == piece[at]
  }
}

proof fn boundary_is_seen(reading: Reading, dump: [u8]) {
  require 0 <= reading.at < dump.size
  claim reading.may_cut(dump)
    == (not reading.is_in_transaction
      and grammar.is_boundary(reading.place, reading.lexeme(dump).token))
  claim if reading.may_cut(dump) and reading.place is :after_row {
    reading.next(dump) == reading.resumed(dump)
  }
}
