// The reasons for refusing a dump, and where they were found.
import system

pub table Problem      | message: LogLine {
  unclosed_quote       | "a quote in this statement is never closed"
  unclosed_comment     | "a comment from here on is never closed"
  unclosed_group       | "a parenthesis in this statement is never closed"
  unclosed_block       | "a BEGIN or CASE in this statement has no END"
  no_terminator        | "the dump ends before this statement's terminator"
  stray_close          | "this parenthesis closes nothing"
  stray_end            | "this END has no BEGIN or CASE"
  unquoted_name        | "quote the name before this =, or it would be read as BEGIN or CASE"
  no_first_word        | "a statement has to begin with a word"
  unclosed_transaction | "this transaction has no COMMIT or ROLLBACK"
  nested_transaction   | "a transaction is already open"
  no_transaction       | "no transaction is open"
  stray_savepoint      | "open a transaction first, or this savepoint could be cut off from its statements"
  hidden_statement     | "end the statement before this setting or transaction with the terminator"
  bad_set              | "expected SET name = value, where the value is one word, number or string"
  bad_use              | "expected USE and one name"
  bad_terminator       | "a terminator is 1 to 16 of ;$/|!#%&^~? and then a space or a new line"
  settings_too_large   | "the settings in force would take more than 1 MiB"
  bad_rows             | "only rows with commas between them can follow an insert's VALUES"
  header_too_large     | "this insert takes more than 1 MiB to get to its rows"
  over_limit           | "which is over the limit"
}

// `offset` is the number of bytes before it in the dump.
pub data Position { offset: Size = 0, line: Size = 1 }

// `part_size` is that of a part that's over the limit.
pub data Flaw { problem: Problem, position: Position, part_size: Size? = none }

pub Flaw is Shown {
  fn text(self) -> LogLine {
    position: LogLine = "line {@position.line}, byte {@position.offset + 1}"
    size = @part_size else return "{position}: {@problem.message}"
    "{position}: this needs a part of {system.unquoted_line(size.with_commas())} bytes, {@problem.message}"
  }
}
