// The words that mean something to the splitter, in upper or lower case.

pub type Keyword =
  | begin
  | case
  | end
  | control  // IF, LOOP, WHILE or REPEAT
  | then     // THEN, ELSE or DO
  | work     // WORK or TRANSACTION
  | start
  | finish  // COMMIT or ROLLBACK
  | savepoint
  | set
  | use
  | delimiter
  | insert
  | replace
  | or_word
  | ignore
  | into
  | values
  | other

const max_size = "transaction".size

// The keyword that a word spells.
pub spec fn spelled(word: [u8]) -> Keyword {
  if word.size > 11 { :other } else { of_lower_case(word.lower_ascii()) }
}

// The keyword that the first `size` bytes of the text spell.
pub inline fn of(text: [u8], size: Size) -> Keyword {
  require size <= text.size
  claim result == spelled(text[..size])

  if size > max_size { return :other }

  // A whole vector is lowered if there is one, as bytes that were stored singly are slow to
  // compare.
  var lower = [u8(0); 16]
  if text.size >= 16 {
    for i in 0..16 { lower[i] = text[i].lower_ascii() }
  } else {
    for i in 0..size { lower[i] = text[i].lower_ascii() }
  }

  of_lower_case(lower[..size])
}

table of_lower_case(word: [u8]) -> Keyword {
  "begin"                               => :begin
  "case"                                => :case
  "end"                                 => :end
  "if" or "loop" or "while" or "repeat" => :control
  "then" or "else" or "do"              => :then
  "work" or "transaction"               => :work
  "start"                               => :start
  "commit" or "rollback"                => :finish
  "savepoint"                           => :savepoint
  "set"                                 => :set
  "use"                                 => :use
  "delimiter"                           => :delimiter
  "insert"                              => :insert
  "replace"                             => :replace
  "or"                                  => :or_word
  "ignore"                              => :ignore
  "into"                                => :into
  "values"                              => :values
  else                                  => :other
}

test "a word is read alone, in either case, however much follows it" {
  (word, keyword) =
    each(("BeGiN", Keyword.begin), ("TRANSACTION", :work), ("transactions", :other), ("en", :other))

  expect of(word + "d".repeat(each(0..20)), word.size) == keyword
}
