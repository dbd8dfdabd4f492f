// Why each pass of the splitter's loop is one step of the plain splitter.
part of splitter

// Where the part ends, going on from `piece[at]`.
spec fn Splitter.end_from(self, dump: [u8], at: Int) -> Reading? {
  @search().end(dump, @reading_from(dump, @piece_start + at))
}

// Whether it has got to `piece[at]`, and is still bound for this end of the part.
spec fn Splitter.is_in_step(self, dump: [u8], at: Int, end: Reading?) -> Bool {
  @follows_from(dump, @piece_start + at) and @end_from(dump, at) == end
}

// Whether it follows the dump at `piece[at]`.
spec fn Splitter.is_at(self, dump: [u8], piece: [u8], at: Int, is_last: Bool) -> Bool {
  @is_next(dump, piece, is_last) and @follows_from(dump, @piece_start + at)
}

// Whether `piece[at]` is a place at which a part may end.
spec fn Splitter.is_at_place(self, dump: [u8], piece: [u8], at: Int) -> Bool {
  reading = @reading_at(@piece_start + at)
  @reading_from(dump, @piece_start + at) == reading
    and reading.is_place(dump)
    and (at == piece.size) == (reading.at == dump.size)
}

spec fn Splitter.sees(self, token: Token, piece: [u8], at: Int, to: Int) -> Bool {
  0 <= at < piece.size and @reading_at(at).lexeme(piece) == Lexeme { token, from: at, to: to }
}

// Whether the plain splitter cuts, goes on or refuses the dump as this one does at the token.
spec fn Splitter.steps_as_plain(
  self,
  dump: [u8],
  token: Token,
  piece: [u8],
  at: Int,
  to: Int,
) -> Bool {
  require lexer.is_piece(dump, @piece_start, piece), 0 <= at < to <= piece.size

  start = @piece_start
  reading = @reading_at(start + at)
  if reading.may_cut(dump) != @may_cut_before(token) { return false }
  seen = Lexeme { token, from: start + at, to: start + to }
  changed = reading.with_token(dump, seen) else return reading.next(dump) is none
  next_at = lexer.token_after(dump, lexer.whole_lexeme(dump, start, piece, token, at, to))
  lexer.may_begin(token, piece[at]) and reading.next(dump) == Reading { ..changed, at: next_at }
}

proof fn token_is_seen(
  splitter: Splitter,
  dump: [u8],
  token: Token,
  piece: [u8],
  at: Int,
  to: Int,
) {
  spec start = splitter.piece_start
  spec reading = splitter.reading_at(start + at)

  require lexer.is_in_view(dump, start, piece, at), reading.is_sound(dump)
  require splitter.sees(token, piece, at, to)

  claim splitter.steps_as_plain(dump, token, piece, at, to)

  (seen, whole) = (Lexeme { token, from: start + at, to: start + to }, reading.lexeme(dump))
  lexer.lookahead_shows_token(dump, start, piece, at, reading.terminator)
  lexer.lookahead_shows_terminator(dump, start, piece, at)
  boundary_is_seen(reading, dump)
  prove reading.with_token(dump, seen) == reading.with_token(dump, whole) by {
    unfold reading.with_token(dump, seen)
    unfold reading.with_token(dump, whole)
  }

  prove if reading.with_token(dump, seen) is not none {
    lexer.may_begin(token, piece[at])
      and whole == lexer.whole_lexeme(dump, start, piece, token, at, to)
  } by {
    unfold reading.with_token(dump, seen)
    prove piece[at..to][0] == piece[at]
  }
}

proof fn boundary_is_seen(reading: Reading, dump: [u8]) {
  require 0 <= reading.at < dump.size
  claim reading.may_cut(dump)
    == (not reading.is_in_transaction
      and grammar.is_boundary(reading.state, reading.lexeme(dump).token))
  claim if reading.may_cut(dump) and reading.state is :after_row {
    reading.next(dump) == reading.resumed(dump)
  }
}

// Whether the plain splitter's next step keeps it bound for this end of the part.
spec fn Splitter.steps_on(self, dump: [u8], at: Int, end: Reading?) -> Bool {
  reading = @reading_at(@piece_start + at)
  0 <= reading.at < dump.size
    and @latest_place() <= reading.at
    and (@mark.header.size == 0 or @session.marked_at > @part_start)
    and if reading.next(dump) is some(next) {
      next.is_sound(dump) and @search().is_sound(dump, next) and @search().end(dump, next) == end
    } else {
      is_refused(dump, @sizes, end)
    }
}

// Whether the part fits at the place `piece[at]`, or at a later one up to the first from `due` on.
spec fn Splitter.has_fit(self, dump: [u8], at: Int, due: Int, full_at: Int) -> Bool {
  @reading_at(@piece_start + at).last_fit(dump, due, full_at) is not none
}

spec fn Splitter.can_end_from(self, dump: [u8], at: Int) -> Bool {
  full_at = @search().full_at else return true
  @has_fit(dump, at, @part_start + @sizes.target, full_at)
}

spec fn Splitter.is_same_but_mark(self, earlier: Splitter) -> Bool {
  @session.in_force == earlier.session.in_force
    and @session.terminator == earlier.session.terminator
}

spec fn Splitter.is_set_before(self, offset: Int) -> Bool {
  every setting in @session.in_force { setting.offset < offset }
}

spec fn Splitter.has_marked_session(self) -> Bool {
  @session.marked == @session.in_force
    and @session.marked_terminator == @session.terminator
    and @mark.name_at == @name_at
}

// Whether marking this reading would record it as it is.
spec fn Splitter.can_mark(self, reading: Reading) -> Bool {
  @is_set_before(reading.at)
    and (reading.state is :between or @mark.header.size == 0 or @mark.header == reading.header)
}

proof fn marking_is_sound(splitter: Splitter, reading: Reading, dump: [u8]) {
  require reading == splitter.reading_at(reading.at), reading.is_sound(dump)
  require splitter.search().is_sound(dump, reading)
  require splitter.mark.header.size == 0 or splitter.session.marked_at > splitter.part_start
  claim splitter.can_mark(reading) and session.is_in_order(reading.settings)
  claim reading.state is :between or splitter.is_set_before(reading.statement_at)
}

// Whether it's at a place from which it could look for the next, as a new part.
spec fn Splitter.can_try(self, dump: [u8], piece: [u8], at: Int) -> Bool {
  appears_at(dump, @held, @statement.offset)
    and @is_at_place(dump, piece, at)
    and @reading_at(@piece_start + at).is_sound(dump)
    and @session.marked_at <= @piece_start + at
    and @mark.header.size == 0
}

proof fn trial_begins(ahead: Splitter, dump: [u8], piece: [u8], at: Int, due: Int, full_at: Int) {
  spec place = ahead.reading_at(ahead.piece_start + at)

  require ahead.can_try(dump, piece, at),
    ahead.part_start == place.at,
    ahead.sizes == Sizes { target: 1 }
  require place.at < min(due, full_at), not place.fits(dump, full_at)

  claim ahead.follows_from(dump, place.at)
  claim ahead.has_fit(dump, at, due, full_at)
    == (ahead.end_from(dump, at) is some(next) and next.last_fit(dump, due, full_at) is not none)
}
