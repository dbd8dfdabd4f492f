// Why the plain splitter, token by token, gets to the reading that the fast path jumps to.
part of inserts

// Whether no part is due at this position in the text, or before it.
spec fn Run.passes(self, at: Int) -> Bool { @first.is_in_transaction or @start + at < @due }

proof fn rows_agree(run: Run, text: [u8], before: Reach, after: Reach) {
  require run.is_over(text), run.agrees(before), before.comma is none, before.is_after(0)
  require after.statement == before.statement, after.earlier_statement == before.earlier_statement
  require rows.has_passed(text, before.at, after.at, after.comma)
  claim run.agrees(after)

  if after.comma is some(comma) {
    if run.passes(comma - 1) and rows.row_after(text, comma) is some(row) {
      rows_are_passed(run, text, before, comma - 1)
      reading = run.reading_at(Reach { ..before, at: comma - 1 })
      lexer.blanks_are_passed(run.dump, run.start, text, comma, comma)
      if run.passes(comma) {
        comma_is_passed(run, text, reading, comma - 1, row)
        lexer.closing_keeps_step(run.dump, run.start, text, lexer.in_group(row), after.at)
      }
    }
  } else if after.at != before.at {
    lexer.closing_keeps_step(run.dump, run.start, text, lexer.in_group(before.at), after.at)
  }
}

proof fn joint_agrees(run: Run, text: [u8], before: Reach, header_at: Int, after: Reach) {
  require run.is_over(text), run.agrees(before), before.is_after(0)
  require is_joint(text, before.at, header_at, after.at, run.first.terminator, run.first.header)
  require after.statement is some(at) and at == header_at, after.comma is none
  require after.earlier_statement == before.statement
  claim run.agrees(after)

  reading = run.reading_at(before)
  if run.passes(header_at) {
    joint_is_passed(run, text, reading, before.at, header_at, after.at)
  } else if run.due == run.start + header_at {
    terminator_is_passed(run, text, reading, before.at, header_at)
  }
}

proof fn rows_are_passed(run: Run, text: [u8], reach: Reach, close: Size) {
  require run.is_over(text), run.leads_to(reach), run.passes(close)
  require close == reach.at or rows.are_rows(text, reach.at, close)
  decreases close - reach.at
  claim run.leads_to(Reach { ..reach, at: close })

  if close != reach.at and lexer.group_close(text, lexer.in_group(reach.at)) is some(first) {
    lexer.closing_keeps_step(run.dump, run.start, text, lexer.in_group(reach.at), first)
    if first != close and rows.row_after(text, first + 1) is some(next) {
      comma_is_passed(run, text, run.reading_at(reach), first, next)
      rows_are_passed(run, text, Reach { ..reach, at: next }, close)
    }
  }
}

proof fn comma_is_passed(run: Run, text: [u8], reading: Reading, close: Int, row: Int) {
  require run.is_over(text),
    run.is_after_row(reading, text, close),
    rows.row_after(text, close + 1) == row,
    run.passes(close + 1)
  claim reading.leads_to(Reading { ..reading, at: run.token_after_row(row) }, run.dump, run.due)

  lexer.blanks_are_passed(run.dump, run.start, text, close + 1, close + 1)
  lexer.blanks_are_passed(run.dump, run.start, text, close + 2, row - 1)
  before_row = Reading { ..reading, state: :after_comma, at: run.start + row - 1 }
  row_is_opened(before_row, run.dump, run.due)
}

// Whether the reading is at the token after the row that `text[close]` closes.
spec fn Run.is_after_row(self, reading: Reading, text: [u8], close: Int) -> Bool {
  text.get(close) == ')'
    and reading.is_sound(@dump)
    and reading
      == Reading { ..@first, at: @token_after_row(close), statement_at: reading.statement_at }
}

proof fn row_is_opened(reading: Reading, dump: [u8], due: Int) {
  require reading.is_sound(dump),
    reading.state is :after_values | :after_comma,
    dump.get(reading.at) == '('

  spec after_row = Reading {
    ..reading,
    state: :after_row,
    at: lexer.next_token(dump, lexer.in_group(reading.at + 1)),
  }

  claim reading.leads_to(after_row, dump, due)
}

proof fn header_step(state: State, token: lexer.Token) {
  spec step = grammar.step(state, token)

  require state is :between or plain.is_in_header(state),
    plain.is_in_header(step.0) or step.0 is :after_values

  require step.1 is not :refuse(_)

  claim token is :word(_) | :bare_value | :quoted | :group
  claim grammar.blocks_opened(state, token) == 0
  claim if step.0 is :after_values {
    step.1 is :keep_header and token is :word(_)
  } else {
    step.1 is :carry_on
  }
}

proof fn header_is_repeated(
  dump: [u8],
  at: Int,
  state: State,
  terminator: [u8],
  end: Int,
  distance: Int,
) {
  require plain.header_end(dump, at, state, terminator) == end,
    lexer.is_repeated(dump, at, end, distance)
  decreases end - at
  claim plain.header_end(dump, at + distance, state, terminator) == end + distance

  lexeme = lexer.lexeme_at(dump, at, terminator)
  next = grammar.step(state, lexeme.token).0
  lexer.token_is_repeated(dump, at, end, distance, terminator)
  if next is not :after_values {
    header_is_repeated(dump, lexer.token_after(dump, lexeme), next, terminator, end, distance)
  }
}

proof fn header_is_read(reading: Reading, dump: [u8], due: Int, end: Int) {
  require reading.is_sound(dump),
    plain.header_end(dump, reading.at, reading.state, reading.terminator) == end
  require reading.state is not :between or reading.is_in_transaction or reading.at < due

  spec statement_at = if reading.state is :between { reading.at } else { reading.statement_at }
  spec header = plain.excerpt(dump, statement_at, end)

  require header.size <= 1 << 20
  decreases end - reading.at

  spec at = lexer.next_token(dump, lexer.Spot { at: end })
  claim reading.leads_to(
    Reading { ..reading, state: :after_values, statement_at, header, at },
    dump,
    due,
  )

  unfold reading.with_token(dump, reading.lexeme(dump))
  lexeme = reading.lexeme(dump)
  header_step(reading.state, lexeme.token)

  plain.step_is_sound(reading, dump)
  if reading.next(dump) is some(next) and next.state is not :after_values {
    header_is_read(next, dump, due, end)
  }
}

// A terminator has no `-` or `*`, so it can't begin a comment, and nor can it with what follows.
proof fn terminator_is_passed(run: Run, text: [u8], reading: Reading, close: Int, header_at: Int) {
  require run.is_over(text),
    run.is_after_row(reading, text, close),
    appears_at(text, reading.terminator, close + 1)

  spec gap = close + 1 + reading.terminator.size

  require gap <= header_at < text.size, lexer.is_word_byte(text[header_at])
  require every i in gap..header_at { lexer.blanks.has(text[i]) }

  claim reading.leads_to(
    Reading { ..reading, state: :between, header: [], at: run.start + header_at },
    run.dump,
    run.due,
  )

  claim reading.at == run.start + close + 1

  lexer.blanks_are_passed(run.dump, run.start, text, gap, header_at)
  at = run.start + close + 1

  // So the terminator `/` begins no comment here.
  prove run.dump[at + 1] == text[close + 2] and text[close + 2] != '*'
  unfold reading.with_token(run.dump, reading.lexeme(run.dump))
}

proof fn joint_is_passed(
  run: Run,
  text: [u8],
  reading: Reading,
  close: Int,
  header_at: Int,
  row: Int,
) {
  require run.is_over(text), run.is_after_row(reading, text, close), run.passes(header_at)
  require is_joint(text, close, header_at, row, reading.terminator, reading.header)

  spec statement_at = run.start + header_at
  claim reading.leads_to(
    Reading { ..reading, at: run.token_after_row(row), statement_at },
    run.dump,
    run.due,
  )

  (dump, header, earlier) = (run.dump, reading.header, reading.statement_at)
  plain.header_has_its_words(dump, earlier, :between, reading.terminator)
  terminator_is_passed(run, text, reading, close, header_at)

  end = statement_at + header.size
  prove dump[statement_at..end] == header and dump[earlier..earlier + header.size] == header

  header_is_repeated(
    dump,
    earlier,
    :between,
    reading.terminator,
    earlier + header.size,
    statement_at - earlier,
  )
  header_is_read(
    Reading { ..reading, state: :between, header: [], at: statement_at },
    dump,
    run.due,
    end,
  )

  lexer.blanks_are_passed(dump, run.start, text, header_at + header.size, row - 1)
  row_is_opened(
    Reading { ..reading, state: :after_values, statement_at, at: run.start + row - 1 },
    dump,
    run.due,
  )
}

// Whether `text[close..row]` is a `)`, the terminator, any blanks, the header, any blanks and a
// `(`.
spec fn is_joint(
  text: [u8],
  close: Int,
  header_at: Int,
  row: Int,
  terminator: [u8],
  header: [u8],
) -> Bool {
  gap = close + 1 + terminator.size
  text.get(close) == ')'
    and text.get(row - 1) == '('
    and gap <= header_at
    and header_at + header.size < row
    and appears_at(text, terminator, close + 1)
    and (every i in gap..header_at { lexer.blanks.has(text[i]) })
    and appears_at(text, header, header_at)
    and every i in header_at + header.size..row - 1 { lexer.blanks.has(text[i]) }
}
