// The shapes of statements, as tables over the state in a statement and the next token.
import ./flaws { Problem }
import ./lexer { Token }

// `is_held` says that the statement so far may have to be repeated in a later part.
pub table State  | is_held: Bool = false {
  between   // statements
  ordinary  // in a statement that's only copied
  after_begin
  after_case
  after_end
  after_first_begin  // which may begin a transaction or a block
  after_semicolon    // that didn't end the statement
  later_begin        // These two are straight after such a semicolon.
  later_start
  inner_start  // anywhere else that a statement may begin inside a block
  inner_set    // These three are in a SET that begins there, which isn't a setting.
  inner_name
  inner_equals
  before_name  // after an INTO that isn't in a header
  after_start
  after_finish  // COMMIT or ROLLBACK, and perhaps WORK
  after_set      | true
  after_name     | true
  after_equals   | true
  after_sign     | true
  after_value    | true
  after_use      | true
  after_database | true
  after_delimiter
  after_insert   | true
  after_ignore   | true  // These two are straight after INSERT, so they may be its table's name.
  after_or       | true
  before_into    | true  // after REPLACE, or INSERT OR and its word
  after_into     | true
  in_table       | true  // whose name may have several pieces, as in `a`.b
  after_table    | true
  after_columns  | true
  after_values
  after_row
  after_comma
}

pub type Action =
  | carry_on
  | need_block(Problem)  // It's refused outside one.
  | begin_transaction
  | need_transaction(Problem)
  | end_transaction
  | mark_name
  | keep_setting
  | keep_database
  | change_terminator
  | keep_header
  | refuse(Problem)

// Returns how many more blocks are open at this token than at the last one. What BEGIN, CASE or END
// does depends on the token after it. IF, LOOP, WHILE and REPEAT aren't counted, and nor are their
// ENDs, as they only occur inside a BEGIN.
pub table blocks_opened(state: State, token: Token) -> Int {
  :later_begin                       | :terminator or :semicolon or :word(:work) => 0
  :later_begin                       | _                                         => 1
  :after_begin or :after_first_begin | :terminator or :semicolon or :word(:work) => 0
  :after_begin or :after_first_begin | _                                         => 1
  :after_case                        | :terminator or :semicolon                 => 0
  :after_case                        | _                                         => 1
  :after_end                         | :word(:control)                           => 0
  :after_end                         | _                                         => -1
  _                                  | _                                         => 0
}

// Returns the state after a token, and what the token does. Inside a block, the caller passes a
// terminator as a mere semicolon.
pub table step(state: State, token: Token) -> (State, Action) {
  // Inserts. One with no list of rows is ordinary, and so is one with any other word in its header,
  // which might not be safe to repeat. Nothing may follow the rows, since the parts that have been
  // written by then wouldn't have it.
  :between           | :word(:insert)                     => (:after_insert, :carry_on)
  :between           | :word(:replace)                    => (:before_into, :carry_on)
  :after_insert      | :word(:ignore)                     => (:after_ignore, :carry_on)
  :after_insert      | :word(:or_word)                    => (:after_or, :carry_on)
  :after_or          | :word(:ignore) or :word(:replace)  => (:before_into, :carry_on)
  :after_insert      | :word(:into)                       => (:after_into, :carry_on)
  :after_ignore      | :word(:into)                       => (:after_into, :carry_on)
  :before_into       | :word(:into)                       => (:after_into, :carry_on)
  :after_insert      | :word(_) or :bare_value or :quoted => (:after_table, :carry_on)
  :after_into        | :word(_) or :bare_value or :quoted => (:in_table, :carry_on)
  :in_table          | :bare_value or :quoted             => (:in_table, :carry_on)
  :in_table          | :group                             => (:after_columns, :carry_on)
  :after_table       | :group                             => (:after_columns, :carry_on)
  :after_ignore      | :group                             => (:after_columns, :carry_on)
  :after_or          | :group                             => (:after_columns, :carry_on)
  :in_table          | :word(:values)                     => (:after_values, :keep_header)
  :after_table       | :word(:values)                     => (:after_values, :keep_header)
  :after_ignore      | :word(:values)                     => (:after_values, :keep_header)
  :after_or          | :word(:values)                     => (:after_values, :keep_header)
  :after_columns     | :word(:values)                     => (:after_values, :keep_header)
  :after_values      | :group                             => (:after_row, :carry_on)
  :after_row         | :comma                             => (:after_comma, :carry_on)
  :after_row         | :terminator                        => (:between, :carry_on)
  :after_row         | _                                  => (state, :refuse(:bad_rows))
  :after_comma       | :group                             => (:after_row, :carry_on)
  :after_comma       | _                                  => (state, :refuse(:bad_rows))

  // Transactions. ROLLBACK TO and COMMIT AND CHAIN are ordinary, so they leave one open.
  :between           | :word(:begin)                      => (:after_first_begin, :carry_on)
  :after_first_begin | :terminator                        => (:between, :begin_transaction)
  :after_first_begin | :semicolon                         => (:after_semicolon, :begin_transaction)
  :between           | :word(:start)                      => (:after_start, :carry_on)
  :after_first_begin | :word(:work)                       => (:ordinary, :begin_transaction)
  :after_start       | :word(:work)                       => (:ordinary, :begin_transaction)
  :between           | :word(:finish)                     => (:after_finish, :need_transaction(:no_transaction))
  :after_finish      | :word(:work)                       => (:after_finish, :carry_on)
  :after_finish      | :terminator                        => (:between, :end_transaction)
  :between           | :word(:savepoint)                  => (:ordinary, :need_transaction(:stray_savepoint))

  // Settings. A value that depended on another setting could differ when it's repeated.
  :between           | :word(:set)                        => (:after_set, :carry_on)
  :after_set         | :word(_)                           => (:after_name, :mark_name)
  :after_set         | _                                  => (state, :refuse(:bad_set))
  :after_name        | :equals                            => (:after_equals, :carry_on)
  :after_name        | _                                  => (state, :refuse(:bad_set))
  :after_equals      | :word(_) or :bare_value or :quoted => (:after_value, :carry_on)
  :after_equals      | :sign                              => (:after_sign, :carry_on)
  :after_equals      | _                                  => (state, :refuse(:bad_set))
  :after_sign        | :bare_value                        => (:after_value, :carry_on)
  :after_sign        | _                                  => (state, :refuse(:bad_set))
  :after_value       | :terminator                        => (:between, :keep_setting)
  :after_value       | _                                  => (state, :refuse(:bad_set))
  :between           | :word(:use)                        => (:after_use, :carry_on)
  :after_use         | :word(_) or :bare_value or :quoted => (:after_database, :carry_on)
  :after_use         | _                                  => (state, :refuse(:bad_use))
  :after_database    | :terminator                        => (:between, :keep_database)
  :after_database    | _                                  => (state, :refuse(:bad_use))
  :between           | :word(:delimiter)                  => (:after_delimiter, :carry_on)
  :after_delimiter   | :terminator                        => (:between, :change_terminator)
  :after_delimiter   | _                                  => (state, :refuse(:bad_terminator))

  // Outside a block, a setting, savepoint or transaction after a mere semicolon would go unseen.
  :after_semicolon   | :word(:set)                        => (:inner_set, :need_block(:hidden_statement))
  :after_semicolon   | :word(:use)                        => (:ordinary, :need_block(:hidden_statement))
  :after_semicolon   | :word(:savepoint)                  => (:ordinary, :need_block(:hidden_statement))
  :after_semicolon   | :word(:begin)                      => (:later_begin, :carry_on)
  :after_semicolon   | :word(:start)                      => (:later_start, :carry_on)
  :later_begin       | :terminator                        => (state, :refuse(:hidden_statement))
  :later_begin       | :semicolon                         => (:after_semicolon, :need_block(:hidden_statement))
  :later_begin       | :word(:work)                       => (:ordinary, :need_block(:hidden_statement))
  :later_start       | :word(:work)                       => (:ordinary, :need_block(:hidden_statement))

  // Inside a block too, a SET's name and value and an insert's table open and close nothing.
  :inner_start       | :word(:set)                        => (:inner_set, :carry_on)
  :after_begin       | :word(:set)                        => (:inner_set, :carry_on)
  :after_first_begin | :word(:set)                        => (:inner_set, :carry_on)
  :later_begin       | :word(:set)                        => (:inner_set, :carry_on)
  :inner_set         | :word(_)                           => (:inner_name, :carry_on)
  :inner_name        | :equals                            => (:inner_equals, :carry_on)
  :inner_equals      | :word(:end)                        => (:ordinary, :carry_on)
  :before_name       | :word(_)                           => (:ordinary, :carry_on)
  _                  | :word(:into)                       => (:before_name, :carry_on)
  _                  | :word(:then) or :word(:control)    => (:inner_start, :carry_on)

  // Blocks. None begins with `=`, so there the BEGIN or CASE was meant as a name.
  :after_begin       | :equals                            => (state, :refuse(:unquoted_name))
  :after_first_begin | :equals                            => (state, :refuse(:unquoted_name))
  :later_begin       | :equals                            => (state, :refuse(:unquoted_name))
  :after_case        | :equals                            => (state, :refuse(:unquoted_name))
  :after_end         | :word(:case)                       => (:ordinary, :carry_on)
  _                  | :word(:begin)                      => (:after_begin, :carry_on)
  _                  | :word(:case)                       => (:after_case, :carry_on)
  _                  | :word(:end)                        => (:after_end, :need_block(:stray_end))

  // Any other statement
  _                  | :stray_close                       => (state, :refuse(:stray_close))
  _                  | :terminator                        => (:between, :carry_on)
  :between           | :word(_)                           => (:ordinary, :carry_on)
  :between           | _                                  => (state, :refuse(:no_first_word))
  _                  | :semicolon                         => (:after_semicolon, :carry_on)
  _                  | _                                  => (:ordinary, :carry_on)
}

// Whether a part may end just before this token. Waiting for the next statement's first word means
// that the blanks and comments at the end of a dump never get a part of their own.
pub table is_boundary(state: State, token: Token) -> Bool {
  :between   | :word(_) => true
  :after_row | :comma   => true
  _          | _        => false
}
