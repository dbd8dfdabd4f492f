// The words that mean something to the splitter, in upper or lower case.

pub type Keyword =
  | begin
  | case
  | end
  | control  // IF, LOOP, WHILE or REPEAT
  | then     // THEN, ELSE or DO
  | work     // WORK or TRANSACTION
  | start
  | finish  // COMMIT or ROLLBACK
  | set
  | use
  | delimiter
  | insert
  | replace
  | or_word
  | ignore
  | into
  | values
  | other

const max_size = "transaction".size

// The keyword that a word spells.
pub spec fn spelled(word: [u8]) -> Keyword {
  if word.size > 11 { :other } else { of_lower_case(word.lower_ascii()) }
}

pub fn of(word: [u8]) -> Keyword {
  claim result == spelled(word)

  if word.size > max_size { return :other }
  var lower = [u8(0); max_size]
  for i, byte in word { lower[i] = byte.lower_ascii() }
  of_lower_case(lower[..word.size])
}

table of_lower_case(word: [u8]) -> Keyword {
  "begin"                               => :begin
  "case"                                => :case
  "end"                                 => :end
  "if" or "loop" or "while" or "repeat" => :control
  "then" or "else" or "do"              => :then
  "work" or "transaction"               => :work
  "start"                               => :start
  "commit" or "rollback"                => :finish
  "set"                                 => :set
  "use"                                 => :use
  "delimiter"                           => :delimiter
  "insert"                              => :insert
  "replace"                             => :replace
  "or"                                  => :or_word
  "ignore"                              => :ignore
  "into"                                => :into
  "values"                              => :values
  else                                  => :other
}

test of {
  "BeGiN"        => :begin
  "TRANSACTION"  => :work
  "transactions" => :other
  "en"           => :other
}
