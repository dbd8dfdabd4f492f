// The shapes of statements, as tables over the place in a statement and the next token.
import ./flaws { Problem }
import ./lexer { Token }

pub type Place =
  | between   // statements
  | ordinary  // in a statement that's only copied
  | after_begin
  | after_case
  | after_end

pub type Action = carry_on | need_block | refuse(Problem)

// Returns how many more blocks are open at this token than at the last one. What BEGIN or END does
// depends on the token after it. IF, LOOP, WHILE and REPEAT aren't counted, and nor are their ENDs,
// as they only occur inside a BEGIN.
pub table blocks_opened(place: Place, token: Token) -> Int {
  :after_begin                | :terminator or :semicolon or :word(:work) => 0
  :after_begin or :after_case | _                                         => 1
  :after_end                  | :word(:control)                           => 0
  :after_end                  | _                                         => -1
  _                           | _                                         => 0
}

// Returns the place after a token, and what the token does. Inside a block, the caller passes a
// terminator as a mere semicolon.
pub table step(place: Place, token: Token) -> (Place, Action) {
  _          | :stray_close  => (place, :refuse(:stray_close))
  _          | :terminator   => (:between, :carry_on)

  // Blocks
  :after_end | :word(:case)  => (:ordinary, :carry_on)
  _          | :word(:begin) => (:after_begin, :carry_on)
  _          | :word(:case)  => (:after_case, :carry_on)
  _          | :word(:end)   => (:after_end, :need_block)

  // Any other statement
  :between   | :word(_)      => (:ordinary, :carry_on)
  :between   | _             => (place, :refuse(:no_first_word))
  _          | _             => (:ordinary, :carry_on)
}

// Whether a part may end just before this token. Waiting for the next statement's first word means
// that the blanks and comments at the end of a dump never get a part of their own.
pub table is_boundary(place: Place, token: Token) -> Bool {
  :between | :word(_) => true
  _        | _        => false
}
