// A plain splitter, which says what the parts of a dump are. Only claims use it.
//
// It has the whole dump in view, and takes a step of the grammar for every token. It has no pieces,
// no buffers and no fast path, and shares only the tables with the real one.
part model/statements, proofs/labels, proofs/places, proofs/plain

import ./grammar { State }
import ./lexer { Lexeme, Spot }
import ./lines { line_at, newlines }
import ./session { InForce }
import ./splitter { PartSize, Sizes }

// All that's known just before the token at `at`.
pub spec data Reading {
  at: Int,
  state: State = :between,
  open_blocks: Int = 0,
  is_in_transaction: Bool = false,
  statement_at: Int = 0,
  name_at: Int = 0,  // in a SET statement
  settings: List<InForce> = [],
  terminator: List<u8> = [';'],
  header: List<u8> = [],  // of the insert whose rows are being read
}

// Where the first token may be, which is after any byte order mark.
pub spec fn text_start(dump: [u8]) -> Int {
  if appears_at(dump, [0xef, 0xbb, 0xbf], 0) { 3 } else { 0 }
}

pub spec fn first_reading(dump: [u8]) -> Reading {
  Reading { at: lexer.next_token(dump, Spot { at: text_start(dump) }) }
}

pub spec fn is_in_header(state: State) -> Bool {
  state is :after_insert | :after_ignore | :after_or | :before_into | :after_into | :in_table
    | :after_table | :after_columns
}

pub spec fn is_in_rows(state: State) -> Bool { state is :after_values | :after_row | :after_comma }

pub spec fn excerpt(text: [u8], from: Int, to: Int) -> [u8] {
  if 0 <= from <= to <= text.size { text[from..to] } else { [] }
}

// The word at `at`, in lower case.
pub spec fn word_at(text: [u8], at: Int) -> [u8] {
  if 0 <= at <= text.size { text[at..lexer.word_end(text, at)].lower_ascii() } else { [] }
}

pub spec fn Reading.lexeme(self, dump: [u8]) -> Lexeme {
  require 0 <= @at < dump.size

  if @state is :after_delimiter {
    lexer.new_terminator_lexeme(dump, @at)
  } else {
    lexer.lexeme_at(dump, @at, @terminator)
  }
}

// The SET or USE statement `dump[from..to]`. The database has the empty name.
pub spec fn setting_at(dump: [u8], from: Int, to: Int, name_at: Int?) -> InForce {
  statement = excerpt(dump, from, to)
  InForce {
    name: if name_at is some(at) { word_at(statement, at) } else { [] },
    statement,
    offset: from,
  }
}

// What the token changes, apart from `at`. It's none if the dump is refused there.
pub spec fn Reading.with_token(self, dump: [u8], lexeme: Lexeme) -> Reading? {
  opaque

  statement_at = if @state is :between { lexeme.from } else { @statement_at }
  open_blocks = @open_blocks + grammar.blocks_opened(@state, lexeme.token)
  is_inner = lexeme.token is :terminator and open_blocks > 0
  (state, action) = grammar.step(@state, if is_inner { :semicolon } else { lexeme.token })
  next = Reading {
    ..self,
    state,
    open_blocks,
    statement_at,
    header: if is_in_rows(state) { @header } else { [] },
  }

  match action {
    :carry_on => next
    :need_block(_) => if open_blocks == 0 { none } else { next }
    :begin_transaction => if @is_in_transaction {
      none
    } else {
      Reading { ..next, is_in_transaction: true }
    }
    :need_transaction(_) => if @is_in_transaction { next } else { none }
    :end_transaction => Reading { ..next, is_in_transaction: false }
    :mark_name => Reading { ..next, name_at: lexeme.from - statement_at }
    :keep_setting | :keep_database => {
      name_at: Int? = if action is :keep_setting { @name_at } else { none }
      settings =
        session.with_setting(@settings, setting_at(dump, statement_at, lexeme.from, name_at))
      if session.total_size(settings) > 1 << 20 { none } else { Reading { ..next, settings } }
    }
    :change_terminator => Reading { ..next, terminator: excerpt(dump, lexeme.from, lexeme.to) }
    :keep_header => {
      header = excerpt(dump, statement_at, lexeme.to)
      if header.size > 1 << 20 { none } else { Reading { ..next, header } }
    }
    :refuse(_) => none
  }
}

pub spec fn Reading.next(self, dump: [u8]) -> Reading? {
  require 0 <= @at < dump.size

  lexeme = @lexeme(dump)
  changed = @with_token(dump, lexeme) else return none
  Reading { ..changed, at: lexer.token_after(dump, lexeme) }
}

// A part may end before a statement's first word or the comma after a row, outside a transaction.
pub spec fn Reading.may_cut(self, dump: [u8]) -> Bool {
  0 <= @at < dump.size and not @is_in_transaction and match @state {
    :between => dump[@at] is 'a'..='z' | 'A'..='Z' | '_'
    :after_row => dump[@at] == ','
    else => false
  }
}

// Reads on to the first place from `due` on at which a part may end, or else to the end of the
// dump. It's none if the dump is refused before then.
pub spec fn Reading.part_end(self, dump: [u8], due: Int) -> Reading? {
  decreases max(dump.size - @at, 0)
  claim if result is some(end) {
    @at <= end.at and (end.at == dump.size or (end.at >= due and end.may_cut(dump)))
  }

  if not (0 <= @at < dump.size) {
    is_whole = @at == dump.size and @state is :between and not @is_in_transaction
    return if is_whole { self } else { none }
  }

  if @at >= due and @may_cut(dump) { return self }
  next = @next(dump) else return none
  next.part_end(dump, due)
}

// These four say what a cut here does. Between rows, a terminator takes the comma's place.
pub spec fn Reading.ending(self) -> [u8] {
  (if @state is :after_row { @terminator + "\n" } else { [] }) + session.closing(@terminator)
}

pub spec fn Reading.repeated(self) -> [u8] { session.restoring(@settings, @terminator) + @header }

pub spec fn Reading.resume_at(self) -> Int {
  if @state is :after_row { @at + 1 } else { @at }
}

pub spec fn Reading.resumed(self, dump: [u8]) -> Reading {
  if @state is not :after_row { return self }
  Reading { ..self, state: :after_comma, at: lexer.next_token(dump, Spot { at: @at + 1 }) }
}

pub spec fn label_text(number: Int, here: Int, there: Int) -> [u8] {
  opaque

  "-- part "
    + signed_decimal(number)
    + ": line "
    + signed_decimal(here)
    + " here is line "
    + signed_decimal(there)
    + " of the dump\n"
}

pub spec fn first_label(sizes: Sizes) -> [u8] {
  if sizes.has_labels { label_text(1, 2, 1) } else { [] }
}

// What the part of this number begins with, if it comes after a cut here.
pub spec fn Reading.opening(self, dump: [u8], sizes: Sizes, number: Int) -> [u8] {
  opaque

  if not sizes.has_labels { return @repeated() }
  label_text(number, 2 + newlines(@repeated()), line_at(dump, @at)) + @repeated()
}

// Whether a part that's full at the offset `full_at` has room to end here. The dump's end adds
// nothing.
pub spec fn Reading.fits(self, dump: [u8], full_at: Int) -> Bool {
  @at + (if @at == dump.size { 0 } else { @ending().size }) <= full_at
}

// The last place at which a part fits, from this one up to the first from `due` on. If the dump is
// refused before then, it's the last one before that.
pub spec fn Reading.last_fit(self, dump: [u8], due: Int, full_at: Int) -> Reading? {
  decreases max(dump.size - @at, 0)
  claim if result is some(end) {
    @at <= end.at
      and end.fits(dump, full_at)
      and (end == self or end.at == dump.size or end.may_cut(dump))
  }

  if @at < min(due, dump.size)
      and @part_end(dump, @at + 1) is some(next)
      and next.last_fit(dump, due, full_at) is some(later) {
    return later
  }

  if @fits(dump, full_at) { self } else { none }
}

// Where the part ends that this reading is in, and whose share of the dump began at `from`.
pub spec fn Reading.chosen_end(
  self,
  dump: [u8],
  sizes: Sizes,
  opening_size: Int,
  from: Int,
) -> Reading? {
  claim if result is some(end) {
    @at <= end.at and (end.at == dump.size or (end.at > from and end.may_cut(dump)))
  }

  limit = sizes.limit else return @part_end(dump, from + sizes.target)
  first = @part_end(dump, from + 1) else return none
  first.last_fit(dump, from + sizes.target, from + limit - opening_size)
}

// A byte order mark counts as the first part's share here, since it counts toward the target.
pub spec fn first_end(dump: [u8], sizes: Sizes) -> Reading? {
  first_reading(dump).chosen_end(dump, sizes, first_label(sizes).size, 0)
}

// Where the part of this number ends, if it comes after a cut here.
pub spec fn Reading.next_end(self, dump: [u8], sizes: Sizes, number: Int) -> Reading? {
  @resumed(dump).chosen_end(dump, sizes, @opening(dump, sizes, number).size, @resume_at())
}

// `share` is the part's own bytes of the dump, which begin at the offset `from`.
pub spec data Part {
  opening: List<u8>,
  from: Int,
  share: List<u8>,
  ending: List<u8> = [],
  ends_between_rows: Bool = false,
}

pub spec fn Part.text(self) -> [u8] { @opening + @share + @ending }

// A byte order mark goes ahead of the label.
pub spec fn first_opening(dump: [u8], sizes: Sizes) -> [u8] {
  dump[..text_start(dump)] + first_label(sizes)
}

// The parts of a dump, or none if it's refused.
pub spec fn parts(dump: [u8], sizes: Sizes) -> List<Part>? {
  parts_from(first_end(dump, sizes), dump, sizes, 1, first_opening(dump, sizes), text_start(dump))
}

pub spec fn part_texts(dump: [u8], sizes: Sizes) -> List<List<u8>>? {
  all = parts(dump, sizes) else return none
  all.map(part => part.text())
}

// The part that has this end, and all those after it.
pub spec fn parts_from(
  part_end: Reading?,
  dump: [u8],
  sizes: Sizes,
  number: Int,
  opening: [u8],
  from: Int,
) -> List<Part>? {
  decreases bytes_left(part_end, dump)

  end = part_end else return none
  part = Part { opening, from, share: excerpt(dump, from, end.at) }
  if end.at >= dump.size { return [part] }
  (next_end, next_opening) =
    (end.next_end(dump, sizes, number + 1), end.opening(dump, sizes, number + 1))
  later =
    parts_from(next_end, dump, sizes, number + 1, next_opening, end.resume_at()) else return none
  [Part { ..part, ending: end.ending(), ends_between_rows: end.state is :after_row }] + later
}

// The parts' shares, with a comma put back wherever an insert was broken.
pub spec fn rejoined(all: [Part]) -> [u8] {
  all.flat_map(part => if part.ends_between_rows { part.share + "," } else { part.share })
}

// No byte of the dump is lost, repeated, changed or moved.
pub proof fn parts_rejoin(dump: [u8], sizes: Sizes) {
  spec start = text_start(dump)
  claim if parts(dump, sizes) is some(all) { all[0].text()[..start] + rejoined(all) == dump }

  later_parts_rejoin(first_end(dump, sizes), dump, sizes, 1, first_opening(dump, sizes), start)
}

// With a limit, no part is larger than it.
pub proof fn parts_fit(dump: [u8], sizes: Sizes) {
  claim if sizes.limit is some(limit) and part_texts(dump, sizes) is some(texts) {
    every text in texts { text.size <= limit }
  }

  opening = first_opening(dump, sizes)
  later_parts_fit(first_end(dump, sizes), dump, sizes, 1, opening, text_start(dump))
}

// Whether the part begins with the label of this number, after any byte order mark, and counting on
// from that label leads to the right line of the dump at every byte of the share.
pub spec fn Part.has_true_label(self, dump: [u8], number: Int) -> Bool {
  opaque

  (here, there) = (line_at(@text(), @opening.size), line_at(dump, @from))
  appears_at(@text(), label_text(number, here, there), if number == 1 { @from } else { 0 })
    and appears_at(dump, @share, @from)
    and every k in 0..=@share.size {
      line_at(dump, @from + k) == there + line_at(@text(), @opening.size + k) - here
    }
}

pub proof fn labels_are_true(dump: [u8], sizes: Sizes) {
  require sizes.has_labels
  claim if parts(dump, sizes) is some(all) {
    every i, part in all { part.has_true_label(dump, i + 1) }
  }

  opening = first_opening(dump, sizes)
  first_label_is_right(dump, sizes)
  later_labels_are_true(first_end(dump, sizes), dump, sizes, 1, opening, text_start(dump))
}

// A part ends where it would without a limit, if it fits there, and otherwise at the last earlier
// place where it fits. It only has no end if it fits at none of them. The places are where the part
// would end if it were due at some offset after `from`, up to the target.
pub proof fn part_ends_at_last_fit(
  reading: Reading,
  dump: [u8],
  target: PartSize,
  limit: PartSize,
  has_labels: Bool,
  opening_size: Int,
  from: Int,
  due: Int,
) {
  require from < due <= from + target

  spec chosen = reading.chosen_end(dump, Sizes { target, limit, has_labels }, opening_size, from)
  spec full_at = from + limit - opening_size
  claim if chosen is some(end) {
    end.fits(dump, full_at) and reading.part_end(dump, end.at.clamp(from + 1, from + target)) == end
  }

  claim if reading.part_end(dump, due) is some(place) and place.fits(dump, full_at) {
    chosen is some(end) and end.at >= place.at
  }

  ends_compose(reading, dump, from + 1, due)
  if reading.part_end(dump, from + 1) is some(first) {
    last_fit_is_last(first, dump, from + target, full_at, due)
    last_fit_is_reached(first, dump, from + target, full_at)
  }
}
