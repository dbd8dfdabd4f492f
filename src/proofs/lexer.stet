// Why the lexer, which sees only a piece of a script, reads it as the mode table reads the whole.
part of lexer

// Whether `text[from..to]` changes nothing in this mode.
spec fn is_passed(mode: Mode, text: [u8], from: Int, to: Int) -> Bool {
  0 <= from <= to <= text.size and every i in from..to {
    match mode {
      :code => blanks.has(text[i])
      :word => is_word_byte(text[i])
      else => every next: u8? { move(mode, text[i], next) is :pass }
    }
  }
}

proof fn passing_keeps_step(
  lexer: Lexer,
  script: [u8],
  start: Int,
  text: [u8],
  from: Int,
  to: Int,
) {
  require is_piece(script, start, text), is_passed(lexer.mode, text, from, to)
  decreases to - from
  claim lexer.next_token(script, start + to) == lexer.next_token(script, start + from)

  if from < to { passing_keeps_step(lexer, script, start, text, from + 1, to) }
}

// The token that's seen as `text[from..to]`, of which a word may go on past the piece.
pub spec fn whole_lexeme(
  script: [u8],
  start: Int,
  text: [u8],
  token: Token,
  from: Int,
  to: Int,
) -> Lexeme {
  require is_piece(script, start, text), 0 <= from < to <= text.size

  may_go_on = to == text.size and is_word_byte(text[from])
  Lexeme {
    token,
    from: start + from,
    to: if may_go_on { word_end(script, start + to) } else { start + to },
  }
}

// Whether the piece has the lookahead after `at`, or else reaches the end of the script.
pub spec fn is_in_view(script: [u8], start: Int, text: [u8], at: Int) -> Bool {
  is_piece(script, start, text)
    and 0 <= at < text.size
    and (at + lookahead < text.size or start + text.size == script.size)
}

pub proof fn word_in_piece(script: [u8], start: Int, text: [u8], at: Int) {
  require is_piece(script, start, text), 0 <= at <= text.size
  decreases text.size - at

  spec end = word_end(text, at)
  claim word_end(script, start + at)
    == if end == text.size { word_end(script, start + end) } else { start + end }

  if at < text.size { word_in_piece(script, start, text, at + 1) }
}

pub proof fn lookahead_shows_token(
  script: [u8],
  start: Int,
  text: [u8],
  at: Int,
  terminator: [u8],
) {
  require is_in_view(script, start, text, at), terminator.size <= 16

  spec seen = lexeme_at(text, at, terminator)
  spec whole = lexeme_at(script, start + at, terminator)
  claim whole == whole_lexeme(script, start, text, seen.token, at, seen.to)
  claim if seen.token is not :word(:other) | :bare_value | :other { whole.to == start + seen.to }
}

pub proof fn lookahead_shows_terminator(script: [u8], start: Int, text: [u8], at: Int) {
  require is_in_view(script, start, text, at)

  spec seen = new_terminator_lexeme(text, at)
  claim new_terminator_lexeme(script, start + at)
    == Lexeme { token: seen.token, from: start + at, to: start + seen.to }
}

// The mode table is directly inside the group again at the `)` that closes it.
pub proof fn closing_keeps_step(script: [u8], start: Int, text: [u8], spot: Spot, close: Int) {
  require is_piece(script, start, text), group_close(text, spot) == close
  decreases close - spot.at
  claim next_token(script, spot.moved(start)) == next_token(script, in_group(start + close))

  if not (text[spot.at] == ')' and spot == in_group(spot.at)) {
    next_move = move(spot.mode, text[spot.at], text.get(spot.at + 1))
    closing_keeps_step(script, start, text, spot.after(next_move), close)
  }
}

pub spec fn Spot.moved(self, distance: Int) -> Spot { Spot { ..self, at: @at + distance } }

pub proof fn blanks_are_passed(script: [u8], start: Int, text: [u8], from: Int, to: Int) {
  require is_piece(script, start, text), 0 <= from <= to < text.size
  require (every i in from..to { blanks.has(text[i]) }),
    text[to] is '(' | ',' or is_word_byte(text[to])
  decreases to - from
  claim next_token(script, Spot { at: start + from }) == start + to
    and script[start + to] == text[to]

  if from < to { blanks_are_passed(script, start, text, from + 1, to) }
}

// Whether `script[from..to]` comes again `distance` bytes later, and ends with a whole word in
// both.
pub spec fn is_repeated(script: [u8], from: Int, to: Int, distance: Int) -> Bool {
  0 <= from < to
    and distance >= 0
    and to + distance < script.size
    and (every i in from..to { script[i + distance] == script[i] })
    and is_word_byte(script[to - 1])
    and not is_word_byte(script[to])
    and not is_word_byte(script[to + distance])
}

proof fn gap_is_repeated(script: [u8], spot: Spot, to: Int, distance: Int) {
  require is_repeated(script, spot.at, to, distance), next_token(script, spot) < to
  decreases to - spot.at
  claim next_token(script, spot.moved(distance)) == next_token(script, spot) + distance

  byte = script[spot.at]
  by_table = move(spot.mode, byte, script.get(spot.at + 1))
  next_move: Move = if spot.mode is :code and blanks.has(byte) { :pass } else { by_table }
  if width(next_move) > 0 { gap_is_repeated(script, spot.after(next_move), to, distance) }
}

// The same bytes are read as the same token of a header.
pub proof fn token_is_repeated(script: [u8], from: Int, to: Int, distance: Int, terminator: [u8]) {
  require is_repeated(script, from, to, distance)

  spec first = lexeme_at(script, from, terminator)
  spec again = lexeme_at(script, from + distance, terminator)

  require first.token is :word(_) | :bare_value | :quoted | :group

  claim again.token == first.token and again.to == first.to + distance
  claim if token_after(script, first) < to {
    token_after(script, again) == token_after(script, first) + distance
  }

  if token_after(script, first) < to {
    gap_is_repeated(script, spot_after(script, first), to, distance)
  }
}
