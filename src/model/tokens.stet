// The tokens of a whole script, as the mode table gives them a byte at a time. Only claims use
// this.
part of lexer

// A position in a script, and what's open there.
pub spec data Spot { at: Int, mode: Mode = :code, groups: Int = 0, comments: Int = 0 }

pub spec fn Spot.after(self, next_move: Move) -> Spot {
  groups = @groups + match next_move {
    :open_group => 1
    :close_group => -1
    else => 0
  }

  comments = @comments + match next_move {
    :open_comment => 1
    :close_comment => -1
    else => 0
  }

  outer: Mode = if groups > 0 { :group } else { :code }
  mode: Mode = match next_move {
    :pass | :escape | :token => @mode
    :enter(inner) => inner
    :open_group => :group
    :open_comment => :block_comment
    :close_comment => if comments == 0 { outer } else { @mode }
    :leave | :leave_before | :close_group => outer
  }

  Spot { at: @at + width(next_move), mode, groups, comments }
}

// Returns where the next token starts. If there's none, that's the script's size, or one more if
// the script ends inside something.
pub spec fn next_token(script: [u8], spot: Spot) -> Int {
  decreases max(script.size - spot.at, 0)
  claim min(spot.at, script.size) <= result <= script.size + 1

  byte = script.get(spot.at) else {
    is_closed = spot.mode is :code | :line_comment and spot.groups == 0
    return if is_closed { script.size } else { script.size + 1 }
  }

  if spot.mode is :code and blanks.has(byte) { return next_token(script, spot.after(:pass)) }
  next_move = move(spot.mode, byte, script.get(spot.at + 1))
  if width(next_move) == 0 { spot.at } else { next_token(script, spot.after(next_move)) }
}

pub spec fn is_word_byte(byte: u8) -> Bool {
  byte is 'a'..='z' | 'A'..='Z' | '0'..='9' | '_' | '.' | '@' | 0x80..=0xff
}

pub spec fn word_end(script: [u8], at: Int) -> Int {
  require 0 <= at <= script.size
  decreases script.size - at
  claim at <= result <= script.size
  claim every i in at..result { is_word_byte(script[i]) }
  claim result == script.size or not is_word_byte(script[result])

  if at < script.size and is_word_byte(script[at]) { word_end(script, at + 1) } else { at }
}

// A token, which is `script[from..to]`. For a string or a group, that's only its first byte.
pub spec data Lexeme { token: Token, from: Int, to: Int }

// Whether this may be the token's first byte.
pub spec fn may_begin(token: Token, byte: u8) -> Bool {
  (token is :quoted) == (byte is '\'' | '"' | '`')
    and (token is :group) == (byte == '(')
    and (token is :comma) == (byte == ',')
}

pub spec fn lexeme_at(script: [u8], from: Int, terminator: [u8]) -> Lexeme {
  opaque

  require 0 <= from < script.size
  claim result.from == from and from < result.to <= script.size
  claim may_begin(result.token, script[from])

  byte = script[from]
  if is_word_byte(byte) {
    to = word_end(script, from)
    if byte is 'a'..='z' | 'A'..='Z' | '_' {
      return Lexeme { token: :word(keywords.spelled(script[from..to])), from, to }
    }

    return Lexeme { token: if byte == '@' { :other } else { :bare_value }, from, to }
  }

  token: Token = match byte {
    '\'' | '"' | '`' => :quoted
    '(' => :group
    ')' => :stray_close
    '=' => :equals
    ',' => :comma
    '+' | '-' => :sign
    _ if terminator.size > 0 and appears_at(script, terminator, from) => :terminator
    ';' => :semicolon
    else => :other
  }

  Lexeme { token, from, to: from + if token is :terminator { terminator.size } else { 1 } }
}

pub spec fn is_terminator_byte(byte: u8) -> Bool {
  byte is ';' | '$' | '/' | '|' | '!' | '#' | '%' | '&' | '^' | '~' | '?'
}

pub spec fn is_terminator(text: [u8]) -> Bool {
  1 <= text.size <= 16 and every byte in text { is_terminator_byte(byte) }
}

spec fn terminator_end(script: [u8], at: Int) -> Int {
  require 0 <= at <= script.size
  decreases script.size - at
  claim at <= result <= script.size
  claim every i in at..result { is_terminator_byte(script[i]) }
  claim result == script.size or not is_terminator_byte(script[result])

  if at < script.size and is_terminator_byte(script[at]) {
    terminator_end(script, at + 1)
  } else {
    at
  }
}

// The token after DELIMITER.
pub spec fn new_terminator_lexeme(script: [u8], from: Int) -> Lexeme {
  opaque

  require 0 <= from < script.size
  claim result.from == from and from < result.to <= script.size
  claim result.token is :other
    or (result.token is :terminator and is_terminator(script[from..result.to]))

  to = terminator_end(script, from)
  if 1 <= to - from <= 16 and (to == script.size or blanks.has(script[to])) {
    Lexeme { token: :terminator, from, to }
  } else {
    Lexeme { token: :other, from, to: from + 1 }
  }
}

// Returns where the token after this one starts, as `next_token` does.
pub spec fn token_after(script: [u8], lexeme: Lexeme) -> Int {
  require 0 <= lexeme.from < lexeme.to <= script.size
  claim lexeme.from < result <= script.size + 1

  next_token(script, spot_after(script, lexeme))
}

spec fn spot_after(script: [u8], lexeme: Lexeme) -> Spot {
  require 0 <= lexeme.from < script.size

  match lexeme.token {
    :group => in_group(lexeme.to)
    :quoted => Spot { at: lexeme.to, mode: string_mode(script[lexeme.from]) }
    else => Spot { at: lexeme.to }
  }
}

pub spec fn string_mode(quote: u8) -> Mode {
  match quote {
    '\'' => :single_quoted
    '"' => :double_quoted
    else => :backquoted
  }
}

// Whether `text` is the piece of the script that begins at `start`.
pub spec fn is_piece(script: [u8], start: Int, text: [u8]) -> Bool {
  0 <= start and start + text.size <= script.size and text == script[start..start + text.size]
}

// Directly inside one pair of parentheses.
pub spec fn in_group(at: Int) -> Spot { Spot { at, mode: :group, groups: 1 } }

// Returns the position of the `)` that closes the outermost group, if it's in this text.
pub spec fn group_close(text: [u8], spot: Spot) -> Int? {
  decreases max(text.size - spot.at, 0)
  claim if result is some(close) { 0 <= spot.at <= close < text.size and text[close] == ')' }

  byte = text.get(spot.at) else return none
  if byte == ')' and spot == in_group(spot.at) { return spot.at }
  next_move = move(spot.mode, byte, text.get(spot.at + 1))
  if width(next_move) == 0 { none } else { group_close(text, spot.after(next_move)) }
}
