// Finds the tokens of a script that arrives in pieces.
//
// The lexer is always in one mode, and a table says what the next two bytes do in each. A string or
// a group in parentheses is one token, which is reported at its first byte. The rest of it is
// passed over as it arrives, so no token is ever held in memory.
part model/tokens, proofs/lexer

import ./flaws { Problem }
import ./keywords { Keyword }

// How many bytes have to be in view to tell what token starts at the first of them.
pub const lookahead = 32

pub const blanks = ascii_set(" \t\r\n")

// None of these can be part of a word, or begin a string or a group.
const terminator_bytes = ascii_set(";$/|!#%&^~?")
const max_terminator_size = 16

// Bytes outside ASCII belong to words too.
const word_ends = ascii_set_where(c => c is not 'a'..='z' | 'A'..='Z' | '0'..='9' | '_' | '.' | '@')

pub table Mode  | unclosed: Problem? {
  code          | none
  word          | none
  group         | :unclosed_group
  single_quoted | :unclosed_quote
  double_quoted | :unclosed_quote
  backquoted    | :unclosed_quote
  line_comment  | none
  block_comment | :unclosed_comment
}

type Move =
  | pass    // over one byte
  | escape  // over two
  | enter(Mode)
  | leave         // after this byte
  | leave_before  // this byte, which is looked at again
  | open_group
  | close_group
  | open_comment
  | close_comment
  | token

// The mode table. `next` is none at the end of the script.
table move(mode: Mode, byte: u8, next: u8?) -> Move {
  :code or :group                   | '-'  | some('-')  => :enter(:line_comment)
  :code or :group or :block_comment | '/'  | some('*')  => :open_comment
  :code                             | _    | _          => :token
  :word                             | _    | _          => :leave_before
  :group                            | '\'' | _          => :enter(:single_quoted)
  :group                            | '"'  | _          => :enter(:double_quoted)
  :group                            | '`'  | _          => :enter(:backquoted)
  :group                            | '('  | _          => :open_group
  :group                            | ')'  | _          => :close_group
  :single_quoted or :double_quoted  | '\\' | some(_)    => :escape
  :single_quoted                    | '\'' | some('\'') => :escape
  :single_quoted                    | '\'' | _          => :leave
  :double_quoted                    | '"'  | some('"')  => :escape
  :double_quoted                    | '"'  | _          => :leave
  :backquoted                       | '`'  | some('`')  => :escape
  :backquoted                       | '`'  | _          => :leave
  :line_comment                     | '\n' | _          => :leave
  :block_comment                    | '*'  | some('/')  => :close_comment
  _                                 | _    | _          => :pass
}

// Returns the position of the next byte that matters in this mode, or the size of the text. Each
// arm names its own set, since a constant one is searched for with vectors.
inline fn next_stop(mode: Mode, text: [u8], at: Size) -> Size {
  require at <= text.size
  claim at <= result <= text.size

  // It passes over nothing that the mode table would have acted on.
  claim if mode is not :code | :word {
    every i in at..result { move(mode, text[i], text.get(i + 1)) is :pass }
  }

  claim is_passed(mode, text, at, result)
  claim if mode is :code { result == text.size or not blanks.has(text[result]) }
  claim if mode is :word { result == word_end(text, at) }

  rest = text[at..]
  found = match mode {
    :code => return text.skip(at, blanks)
    :word => rest.find_in(word_ends)
    :group => rest.find_in(ascii_set("'\"`()-/"))
    :single_quoted => rest.find_in(ascii_set("'\\"))
    :double_quoted => rest.find_in(ascii_set("\"\\"))
    :backquoted => rest.find('`')
    :line_comment => rest.find('\n')
    :block_comment => rest.find_in(ascii_set("/*"))
  }

  at + (found else rest.size)
}

pub type Token =
  | word(Keyword)  // begins with an ASCII letter or _
  | bare_value     // a number, or a word that begins with a dot or outside ASCII
  | quoted
  | group
  | stray_close
  | terminator
  | semicolon  // that doesn't end the statement
  | equals
  | sign
  | comma
  | other

// Returns the token that starts at `at`, and the position after as much of it as is read at once.
pub inline fn token_at(text: [u8], at: Size, terminator: [u8]) -> (Token, Size) {
  require at < text.size
  spec lexeme = lexeme_at(text, at, terminator)
  claim if terminator.size > 0 { result.0 == lexeme.token and result.1 == lexeme.to }

  token: Token = match text[at] {
    'a'..='z' | 'A'..='Z' | '_' => {
      end = next_stop(:word, text, at)
      return (:word(keywords.of(text[at..], end - at)), end)
    }
    '0'..='9' | '.' | 0x80..=0xff => return (:bare_value, next_stop(:word, text, at))
    '@' => return (:other, next_stop(:word, text, at))
    '\'' | '"' | '`' => :quoted
    '(' => :group
    ')' => :stray_close
    '=' => :equals
    ',' => :comma
    '+' | '-' => :sign
    _ if text[at..].starts_with(terminator) => return (:terminator, at + terminator.size)
    ';' => :semicolon
    else => :other
  }

  (token, at + 1)
}

// Like `token_at`, for the token after DELIMITER. It's a terminator if it may be the new one.
pub fn new_terminator_at(text: [u8], at: Size) -> (Token, Size) {
  require at < text.size
  spec lexeme = new_terminator_lexeme(text, at)
  claim result.0 == lexeme.token and result.1 == lexeme.to

  end = text.skip(at, terminator_bytes)
  stands_alone = end == text.size or blanks.has(text[end])
  if 1 <= end - at <= max_terminator_size and stands_alone { return (:terminator, end) }
  (:other, at + 1)
}

pub fn word_at(text: [u8], at: Size) -> [u8] {
  require at <= text.size

  text[at..next_stop(:word, text, at)]
}

pub type Lexer { mode: Mode = :code, group_depth: Size = 0, comment_depth: Size = 0 }
  claim if @mode is :code | :word { @group_depth == 0 }
  claim if @mode is not :block_comment { @comment_depth == 0 }

pub fn Lexer.new() -> Lexer { Lexer {} }

// Whether it's outside every string, comment and parenthesis.
pub spec fn Lexer.is_outside(self) -> Bool { @mode is :code and @group_depth == 0 }

// Whether it's directly inside one pair of parentheses.
pub spec fn Lexer.is_in_group(self) -> Bool { @mode is :group and @group_depth == 1 }

spec fn Lexer.spot(self, at: Int) -> Spot {
  Spot { at, mode: @mode, groups: @group_depth, comments: @comment_depth }
}

// Where the mode table finds the next token of the whole script, if this lexer is at `at` in it.
pub spec fn Lexer.next_token(self, script: [u8], at: Int) -> Int {
  require 0 <= at <= script.size

  next_token(script, if @mode is :word { Spot { at: word_end(script, at) } } else { @spot(at) })
}

// Returns what's wrong if the script ends here.
pub fn Lexer.unclosed(self) -> Problem? {
  claim every script: List<u8> {
    (result is none) == (@next_token(script, script.size) == script.size)
  }

  @mode.unclosed else (if @group_depth > 0 { :unclosed_group } else { none })
}

// Returns the position of the next token that starts before `end`. If there's none, it returns how
// far it has read, which is `end` or more.
pub inline fn Lexer.skip_to_token(edit self, text: [u8], from: Size, end: Size) -> Size {
  require from <= text.size, end <= text.size
  claim from <= result <= text.size
  claim if result < end { @is_outside() }

  // It stays in step with the mode table's reading of any script that this is a piece of.
  claim every script: List<u8>, start: Size {
    if is_piece(script, start, text) and (end < text.size or start + text.size == script.size) {
      @next_token(script, start + result) == (old self).next_token(script, start + from)
        and (result >= end or @next_token(script, start + result) == start + result)
    }
  }

  var at = from
  loop {
    decreases (text.size - at, Int(@mode is :word))
    invariant every script: List<u8>, start: Size {
      if is_piece(script, start, text) and (end < text.size or start + text.size == script.size) {
        @next_token(script, start + at) == (old self).next_token(script, start + from)
      }
    }

    spec (before, passed_from) = (self, at)
    at = next_stop(@mode, text, at)
    prove every script: List<u8>, start: Size {
      if is_piece(script, start, text) {
        @next_token(script, start + at) == @next_token(script, start + passed_from)
      }
    } by {
      passing_keeps_step(self, script, start, text, passed_from, at)
    }

    if at >= end { return at }
    next_move = move(@mode, text[at], text.get(at + 1))
    if next_move is :token { return at }
    spec stop = at
    at += @make(next_move)
    prove every script: List<u8>, start: Size {
      if is_piece(script, start, text) and (end < text.size or start + text.size == script.size) {
        @next_token(script, start + at) == before.next_token(script, start + stop)
      }
    }
  }
}

// Steps into the token that `token_at` found, of which `text[from..to]` has been read.
pub inline fn Lexer.enter_token(edit self, token: Token, text: [u8], from: Size, to: Size) {
  proved require @is_outside()
  claim if token is :group and text.get(from) == '(' { @is_in_group() }
  claim every script: List<u8>, start: Size {
    if is_piece(script, start, text) and from < to <= text.size and may_begin(token, text[from]) {
      @next_token(script, start + to)
        == token_after(script, whole_lexeme(script, start, text, token, from, to))
    }
  }

  if token is :quoted | :group {
    _ = @make(move(:group, text[from], none))
  } else if to == text.size and not word_ends.has(text[from]) {
    @mode = :word  // It may go on in the next piece.
  }
}

// Returns how many bytes the move takes.
inline fn Lexer.make(edit self, next_move: Move) -> Size {
  proved require next_move is not :enter(:code | :word)
  proved require if @mode is :block_comment { next_move is :pass | :open_comment | :close_comment }
  claim @spot(result) == (old self).spot(0).after(next_move)

  match next_move {
    :pass | :escape | :token => {}
    :enter(mode) => @mode = mode
    :leave | :leave_before => @leave()
    :open_group => {
      @group_depth += 1
      @mode = :group
    }
    :close_group => {
      @group_depth -= 1
      @leave()
    }
    :open_comment => {
      @comment_depth += 1
      @mode = :block_comment
    }
    :close_comment => {
      @comment_depth -= 1
      if @comment_depth == 0 { @leave() }
    }
  }

  width(next_move)
}

table width(next_move: Move) -> Size {
  :token or :leave_before                    => 0
  :escape or :open_comment or :close_comment => 2
  else                                       => 1
}

fn Lexer.leave(edit self) {
  proved require @comment_depth == 0

  @mode = if @group_depth > 0 { :group } else { :code }
}
