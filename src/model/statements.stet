// What transactions and settings do in the plain splitter, in terms of the dump's own words. These
// claims name none of the grammar's actions, so a slip in its table or the keywords' would break
// them.
part of plain

// Where the token after the word at `at` is.
pub spec fn after_word(dump: [u8], at: Int) -> Int {
  claim if word_at(dump, at).size > 0 { 0 <= at < dump.size and at < result }

  if 0 <= at < dump.size {
    lexer.next_token(dump, Spot { at: lexer.word_end(dump, at) })
  } else {
    at
  }
}

pub spec fn is_work(dump: [u8], at: Int) -> Bool {
  word_at(dump, at) == "work" or word_at(dump, at) == "transaction"
}

pub spec fn is_finish(dump: [u8], at: Int) -> Bool {
  word_at(dump, at) == "commit" or word_at(dump, at) == "rollback"
}

pub spec fn is_setting(dump: [u8], at: Int) -> Bool {
  word_at(dump, at) == "set" or word_at(dump, at) == "use"
}

pub spec fn is_insert(dump: [u8], at: Int) -> Bool {
  word_at(dump, at) == "insert" or word_at(dump, at) == "replace"
}

pub spec fn after_any_work(dump: [u8], at: Int) -> Int {
  decreases max(dump.size - at, 0)

  if is_work(dump, at) { after_any_work(dump, after_word(dump, at)) } else { at }
}

// `BEGIN;`, `BEGIN TRANSACTION` and `START TRANSACTION` open a transaction before a part can end.
pub proof fn transaction_begins(first: Reading, second: Reading, dump: [u8]) {
  require 0 <= first.at < dump.size, first.state is :between, first.open_blocks == 0
  require first.next(dump) == second, 0 <= second.at < dump.size

  spec word = word_at(dump, first.at)

  require (word == "begin" and second.lexeme(dump).token is :terminator)
    or ((word == "begin" or word == "start") and is_work(dump, second.at))

  claim not second.may_cut(dump)
  claim if second.next(dump) is some(third) {
    third.is_in_transaction
  } else {
    first.is_in_transaction
  }

  keyword_is_spelled(dump, first.at, first.terminator)
  keyword_is_spelled(dump, second.at, second.terminator)
}

// Whatever follows a statement's first BEGIN is in a block or a transaction.
pub proof fn begin_opens_something(first: Reading, second: Reading, dump: [u8]) {
  require 0 <= first.at < dump.size, first.state is :between, first.open_blocks == 0
  require word_at(dump, first.at) == "begin", first.next(dump) == second, 0 <= second.at < dump.size
  claim if second.next(dump) is some(third) { third.open_blocks > 0 or third.is_in_transaction }
}

// A transaction lasts until the end of a statement that's just COMMIT or ROLLBACK, and any WORK.
pub proof fn transaction_lasts(reading: Reading, next: Reading, dump: [u8]) {
  require reading.is_sound(dump), 0 <= reading.at < dump.size, reading.next(dump) == next
  claim if reading.is_in_transaction and not next.is_in_transaction {
    is_finish(dump, reading.statement_at)
      and after_any_work(dump, after_word(dump, reading.statement_at)) == reading.at
      and reading.lexeme(dump).token is :terminator
  }
}

// However it goes on, a statement that begins with COMMIT or ROLLBACK needs an open transaction.
pub proof fn finish_needs_transaction(reading: Reading, dump: [u8]) {
  require 0 <= reading.at < dump.size, reading.state is :between, is_finish(dump, reading.at)
  claim (reading.next(dump) is not none) == reading.is_in_transaction
}

// A savepoint may open a transaction unseen, so a statement that begins with one needs an open one.
pub proof fn savepoint_needs_transaction(reading: Reading, dump: [u8]) {
  require 0 <= reading.at < dump.size, reading.state is :between
  require word_at(dump, reading.at) == "savepoint"
  claim (reading.next(dump) is not none) == reading.is_in_transaction
}

// A SET replaces the setting that its second word names, and a USE the database. No other statement
// changes the settings.
pub proof fn settings_are_kept(reading: Reading, next: Reading, dump: [u8]) {
  require reading.is_sound(dump), 0 <= reading.at < dump.size, reading.next(dump) == next

  spec ends_statement = reading.state is not :between and next.state is :between
  claim if ends_statement and is_setting(dump, reading.statement_at) {
    start = reading.statement_at
    name_at: Int? = if word_at(dump, start) == "set" {
      after_word(dump, start) - start
    } else {
      none
    }

    next.settings
      == session.with_setting(reading.settings, setting_at(dump, start, reading.at, name_at))
  } else {
    next.settings == reading.settings
  }
}

// Whether the words here would be a setting, a savepoint or a transaction's start, if they began a
// statement.
pub spec fn is_session_change(dump: [u8], at: Int, terminator: [u8]) -> Bool {
  (word, second_at) = (word_at(dump, at), after_word(dump, at))
  is_alone = 0 <= second_at < dump.size
    and lexer.lexeme_at(dump, second_at, terminator).token is :terminator | :semicolon
  is_setting(dump, at)
    or word == "savepoint"
    or (word == "begin" and is_alone)
    or ((word == "begin" or word == "start") and is_work(dump, second_at))
}

// Outside a block, no setting, savepoint or transaction goes unseen behind a `;` that isn't the
// terminator. The dump is refused at its first token or its second.
pub proof fn semicolon_hides_nothing(first: Reading, second: Reading, dump: [u8]) {
  require 0 <= first.at < dump.size, first.lexeme(dump).token is :semicolon
  require first.next(dump) == second, second.open_blocks == 0
  require is_session_change(dump, second.at, first.terminator)

  claim if second.next(dump) is some(third) { third.at < dump.size and third.next(dump) is none }

  keyword_is_spelled(dump, second.at, second.terminator)
  if second.next(dump) is some(third) and third.at < dump.size {
    keyword_is_spelled(dump, third.at, third.terminator)
  }
}

// A block opens at the token after its BEGIN or CASE. That's never an `=`, which follows a name.
pub proof fn name_opens_no_block(reading: Reading, next: Reading, dump: [u8]) {
  require 0 <= reading.at < dump.size, dump[reading.at] == '=', reading.next(dump) == next
  claim next.open_blocks <= reading.open_blocks
}

// A cut between rows repeats the insert's own text, from its first word to its VALUES.
pub proof fn header_is_kept(reading: Reading, dump: [u8]) {
  require reading.is_sound(dump)
  claim if reading.state is :between { reading.header.size == 0 }
  claim if reading.state is :after_row {
    is_insert(dump, reading.statement_at)
      and appears_at(dump, reading.header, reading.statement_at)
      and word_at(dump, reading.statement_at + reading.header.size - 6) == "values"
  }

  header_has_its_words(dump, reading.statement_at, :between, reading.terminator)
}
