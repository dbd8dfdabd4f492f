// Returns the script's tokens and what's left open, when it comes `piece_size` bytes at a time.
fn read_in_pieces(script: [u8], piece_size: Size) -> (List<Token>, Problem?) {
  var lexer = Lexer.new(), tokens = List<Token>(), at: Size = 0, seen: Size = 0
  while seen < script.size {
    seen = min(seen + piece_size, script.size)
    text = script[..seen]
    end = if seen == script.size { seen } else { max(seen - lookahead, 0) }
    loop {
      at = lexer.skip_to_token(text, at, end)
      if at >= end { break }
      (token, to) = token_at(text, at, ";")
      lexer.enter_token(token, text, at, to)
      tokens.push(token)
      at = to
    }
  }

  (tokens, lexer.unclosed())
}

fn tokens_of(script: Str) -> List<Token> { read_in_pieces(script, 1000).0 }
fn left_open(script: Str) -> Problem? { read_in_pieces(script, 1000).1 }

test tokens_of {
  "End a.end_2;"            => [:word(:end), :word(:other), :terminator]
  "1.5 é @a * )"            => [:bare_value, :bare_value, :other, :other, :stray_close]
  "'a;b' \"c;d\" `e;f`"     => [:quoted, :quoted, :quoted]
  `'it''s;' 'it\'s;' '\\';` => [:quoted, :quoted, :quoted, :terminator]
  "`a``;` `b\\`;"           => [:quoted, :quoted, :terminator]
  "'--' '/*' '(';"          => [:quoted, :quoted, :quoted, :terminator]
  "-- it's;\n;"             => [:terminator]
  "/* ; /* ' */ ; */;"      => [:terminator]
  "/*/ ; */;"               => [:terminator]
  "(a; (')') /*)*/ --)\n);" => [:group, :terminator]
}

test left_open {
  "a 'b' -- c" => none
  "'a"         => :unclosed_quote
  `'a\`        => :unclosed_quote
  "\"a\"\""    => :unclosed_quote
  "/* /* */"   => :unclosed_comment
  "(()"        => :unclosed_group
  "( -- )"     => :unclosed_group
}

table Fragment | text: Str {
  quote        | "'"
  double_quote | "\""
  backquote    | "`"
  backslash    | "\\"
  dash         | "-"
  slash        | "/"
  star         | "*"
  open         | "("
  close        | ")"
  semicolon    | ";"
  newline      | "\n"
  long_word    | "a_word_that_is_longer_than_the_lookahead"
}

test "the tokens don't depend on where the pieces end" (fragments: List<Fragment>, size: u8) {
  script = fragments.map(fragment => fragment.text).join("") + " ".repeat(lookahead)
  expect read_in_pieces(script, Int(size) + 1) == read_in_pieces(script, script.size)
}
