// What stays true as the plain splitter reads a dump.
part of plain

// This gets smaller with each part.
spec fn bytes_left(part_end: Reading?, dump: [u8]) -> Int {
  if part_end is some(end) { max(dump.size - end.at, 0) + 1 } else { 0 }
}

// Whether a share that begins at `from` could have this end.
pub spec fn could_end(part_end: Reading?, dump: [u8], from: Int) -> Bool {
  end = part_end else return true
  0 <= from <= end.at and (end.at == dump.size or end.may_cut(dump))
}

proof fn later_parts_rejoin(
  part_end: Reading?,
  dump: [u8],
  sizes: Sizes,
  number: Int,
  opening: [u8],
  from: Int,
) {
  require could_end(part_end, dump, from)
  decreases bytes_left(part_end, dump)
  claim if parts_from(part_end, dump, sizes, number, opening, from) is some(all) {
    all[0].opening == opening and rejoined(all) == dump[from..]
  }

  if part_end is some(end) and end.at < dump.size {
    (next_end, next_opening) =
      (end.next_end(dump, sizes, number + 1), end.opening(dump, sizes, number + 1))
    later_parts_rejoin(next_end, dump, sizes, number + 1, next_opening, end.resume_at())
  }
}

proof fn later_parts_fit(
  part_end: Reading?,
  dump: [u8],
  sizes: Sizes,
  number: Int,
  opening: [u8],
  from: Int,
) {
  require could_end(part_end, dump, from)
  require if sizes.limit is some(limit) and part_end is some(end) {
    end.fits(dump, from + limit - opening.size)
  }

  decreases bytes_left(part_end, dump)
  claim if sizes.limit is some(limit)
      and parts_from(part_end, dump, sizes, number, opening, from) is some(all) {
    every part in all { part.text().size <= limit }
  }

  if part_end is some(end) and end.at < dump.size {
    (next_end, next_opening) =
      (end.next_end(dump, sizes, number + 1), end.opening(dump, sizes, number + 1))
    later_parts_fit(next_end, dump, sizes, number + 1, next_opening, end.resume_at())
  }
}

// Returns where the header's VALUES ends, if the tokens from `at` on lead to one.
pub spec fn header_end(dump: [u8], at: Int, state: State, terminator: [u8]) -> Int? {
  decreases max(dump.size - at, 0)
  claim if result is some(end) { 0 <= at < end <= dump.size }

  if not (0 <= at < dump.size and (state is :between or is_in_header(state))) { return none }
  lexeme = lexer.lexeme_at(dump, at, terminator)
  (next, action) = grammar.step(state, lexeme.token)
  if next is :between or action is :refuse(_) { return none }
  if next is :after_values {
    lexeme.to
  } else {
    header_end(dump, lexer.token_after(dump, lexeme), next, terminator)
  }
}

pub spec fn Reading.has_sound_header(self, dump: [u8]) -> Bool {
  end = header_end(dump, @statement_at, :between, @terminator)
  if is_in_rows(@state) {
    end == @statement_at + @header.size
      and appears_at(dump, @header, @statement_at)
      and @header.size <= 1 << 20
  } else {
    @header.size == 0
      and (not is_in_header(@state) or end == header_end(dump, @at, @state, @terminator))
  }
}

pub spec fn Reading.has_sound_settings(self) -> Bool {
  next_offset = if @state is :between { @at } else { @statement_at }
  0 <= next_offset <= @at
    and session.is_in_order(@settings)
    and every setting in @settings { setting.offset < next_offset }
}

pub spec fn Reading.has_sound_state(self, dump: [u8]) -> Bool {
  is_in_setting = @state is :after_set | :after_name | :after_equals | :after_sign | :after_value
    | :after_use | :after_database
  (@state is :between or is_in_setting == is_setting(dump, @statement_at))
    and if @state is :after_finish {
      is_finish(dump, @statement_at)
        and after_any_work(dump, after_word(dump, @statement_at)) == after_any_work(dump, @at)
    }
}

pub spec fn Reading.has_sound_name(self, dump: [u8]) -> Bool {
  (first_word, second_at) = (word_at(dump, @statement_at), after_word(dump, @statement_at))
  match @state {
    :after_set => first_word == "set" and @at == second_at
    :after_name | :after_equals | :after_sign | :after_value =>
      first_word == "set" and @statement_at + @name_at == second_at
    :after_use | :after_database => first_word == "use"
    else => true
  }
}

// What's true of every reading that's reached: its state and header fit the statement's words, and
// its settings are in the dump's order.
pub spec fn Reading.is_sound(self, dump: [u8]) -> Bool {
  opaque
  @has_sound_header(dump)
    and @has_sound_settings()
    and @has_sound_state(dump)
    and @has_sound_name(dump)
}

// Whether going on from `later` instead gives the same part.
pub spec fn Reading.leads_to(self, later: Reading, dump: [u8], due: Int) -> Bool {
  later.is_sound(dump) and later.part_end(dump, due) == @part_end(dump, due)
}

// These two show that every reading of a dump is sound.
pub proof fn start_is_sound(dump: [u8]) { claim first_reading(dump).is_sound(dump) }

pub proof fn step_is_sound(reading: Reading, dump: [u8]) {
  require reading.is_sound(dump), 0 <= reading.at < dump.size
  claim if reading.next(dump) is some(next) { next.is_sound(dump) }

  unfold reading.is_sound(dump)
  unfold reading.with_token(dump, reading.lexeme(dump))
  keyword_is_spelled(dump, reading.at, reading.terminator)
  if reading.next(dump) is some(next) {
    prove next.has_sound_settings()
    prove next.has_sound_header(dump)
    prove next.has_sound_state(dump)
    prove next.has_sound_name(dump)
  }
}

proof fn keyword_is_spelled(dump: [u8], at: Int, terminator: [u8]) {
  require 0 <= at < dump.size

  spec lexeme = lexer.lexeme_at(dump, at, terminator)
  spec word = word_at(dump, at)
  claim (lexeme.token is :word(:begin)) == (word == "begin")
  claim (lexeme.token is :word(:start)) == (word == "start")
  claim (lexeme.token is :word(:insert)) == (word == "insert")
  claim (lexeme.token is :word(:replace)) == (word == "replace")
  claim (lexeme.token is :word(:values)) == (word == "values")
  claim (lexeme.token is :word(:set)) == (word == "set")
  claim (lexeme.token is :word(:savepoint)) == (word == "savepoint")
  claim (lexeme.token is :word(:work)) == is_work(dump, at)
  claim (lexeme.token is :word(:finish)) == is_finish(dump, at)
  claim (lexeme.token is :word(:set | :use)) == is_setting(dump, at)
  claim if lexeme.token is :word(_) { lexeme.to == lexer.word_end(dump, at) }
}

pub proof fn header_has_its_words(dump: [u8], at: Int, state: State, terminator: [u8]) {
  decreases max(dump.size - at, 0)
  claim if header_end(dump, at, state, terminator) is some(end) {
    word_at(dump, end - 6) == "values" and (state is not :between or is_insert(dump, at))
  }

  if 0 <= at < dump.size {
    lexeme = lexer.lexeme_at(dump, at, terminator)
    header_has_its_words(
      dump,
      lexer.token_after(dump, lexeme),
      grammar.step(state, lexeme.token).0,
      terminator,
    )
  }
}
