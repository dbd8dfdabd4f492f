// The shapes of statements, as tables over the place in a statement and the next token.
import ./flaws { Problem }
import ./lexer { Token }

pub type Place =
  | between   // statements
  | ordinary  // in a statement that's only copied

pub type Action = carry_on | refuse(Problem)

// Returns the place after a token, and what the token does.
pub table step(place: Place, token: Token) -> (Place, Action) {
  _        | :stray_close => (place, :refuse(:stray_close))
  _        | :terminator  => (:between, :carry_on)
  :between | :word        => (:ordinary, :carry_on)
  :between | _            => (place, :refuse(:no_first_word))
  _        | _            => (:ordinary, :carry_on)
}

// Whether a part may end just before this token. Waiting for the next statement's first word means
// that the blanks and comments at the end of a dump never get a part of their own.
pub table is_boundary(place: Place, token: Token) -> Bool {
  :between | :word => true
  _        | _     => false
}
