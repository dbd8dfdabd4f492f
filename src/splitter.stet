// Follows a dump as it arrives in pieces, and says where each part ends. It keeps none of the data,
// which its caller copies to the parts.
part model/splitter, proofs/search, proofs/splitter

import ./flaws { Flaw, Position, Problem }
import ./grammar { State }
import ./inserts
import ./labels
import ./lexer { Lexeme, Lexer, Token }
import ./lines
import ./plain { Reading }
import ./session { Session, Setting }

// A size that's asked of a part, as its target or its limit.
pub type PartSize = Size where it >= 1

// A part ends once it has `target` bytes of the dump, or sooner if its whole file would be over the
// limit. A label counts toward the limit, but not the target.
pub data Sizes { target: PartSize, limit: PartSize? = none, has_labels: Bool = false }

// A piece has to have this many bytes, unless it's the last.
pub fn Sizes.min_piece_size(self) -> Size {
  lexer.lookahead + 1 + if @limit is none { 0 } else { max_ending_size }
}

// The most bytes of one statement that are kept in memory.
const max_held_size = 1 << 20

// The most bytes that a cut adds to the part before it, and to the part after it.
pub const max_ending_size = 30

pub spec fn Sizes.max_opening_size(self) -> Int {
  session.max_script_size + max_held_size + if @has_labels { labels.max_size } else { 0 }
}

// What to do with the piece that was scanned.
pub type Progress =
  | more(Size)  // Copy this many bytes to the part. The rest begin the next piece.
  | cut(Cut)
  | finished  // Copy it all. That's the end of the last part.

// Copy `scanned` bytes, as for `more`, and then take back the last `unsure` bytes of the part,
// which may be from earlier pieces. The seam goes between the part and those bytes.
pub data Cut { scanned: Size, unsure: Size, seam: Seam } where seam.gap <= unsure

// The part ends with `ending`, and the next begins with `opening`. Then come the bytes that were
// taken back, without the first `gap` of them. Only the comma between two rows is ever left out.
pub data Seam { ending: List<u8> = [], opening: List<u8> = [], gap: Size = 0 }

// Whether the part had no room for all that was scanned, so that some of it moves to the next one.
pub fn Cut.is_earlier(self) -> Bool { @unsure > @seam.gap }

// The latest place at which a part could have ended. The session has its offset and its settings.
// Without a limit there's no going back, so a place is only marked to be cut at.
data Mark {
  is_between_rows: Bool = false,
  header: List<u8> = [],
  line: Size = 1,                 // which is only right if there are labels
  first: Position = Position {},  // of the statement or row after it
  statement_at: ProofOnly<Int> = proof_only(0),
  name_at: ProofOnly<Size> = proof_only(0),
}

pub const byte_order_mark: [u8; 3] = [0xef, 0xbb, 0xbf]

pub type Splitter {
  pub readonly sizes: Sizes,
  lexer: Lexer = Lexer.new(),
  state: State = :between,
  open_blocks: Size = 0,
  pub readonly piece_start: Size = 0,  // the offset of the piece in the dump
  pub readonly part_start: Size = 0,   // where this part's share of the dump begins
  counted: Position = Position {},     // how far lines have been counted
  statement: Position = Position {},   // where the latest statement began
  transaction: Position? = none,       // where the open one began
  session: Session = Session.new(),
  held: List<u8> = [],                  // the latest setting, or insert's header
  name_at: Size = 0,                    // where the setting's name is, in a SET statement
  pub readonly opening_size: Size = 0,  // of this part, without any byte order mark
  pub readonly part_number: Size = 1,
  mark: Mark = Mark {},
}
  claim @held.size <= 1 << 20 and @mark.header.size <= 1 << 20
  claim @mark.is_between_rows or @mark.header.size == 0
  claim if @open_blocks > 0 {
    @state is :ordinary | :after_begin | :after_first_begin | :after_case | :after_end
      | :after_semicolon | :later_begin | :later_start | :inner_start | :inner_set | :inner_name
      | :inner_equals | :before_name
  }

// Returns a splitter, and what the first part begins with. That's any byte order mark, which the
// first piece has to start after, and then any label. `start` is enough of the dump to show a mark.
pub fn begin(sizes: Sizes, start: [u8]) -> (Splitter, List<u8>) {
  claim result.0.sizes == sizes and result.0.part_number == 1 and result.0.part_start == 0
  claim result.0.piece_start <= min(start.size, result.1.size)
    and result.1.size <= sizes.max_opening_size()
  claim every dump: List<u8> {
    if start == dump.first_items(byte_order_mark.size) {
      result.0.follows(dump)
        and result.0.part_end(dump) == plain.first_end(dump, sizes)
        and result.0.piece_start == plain.text_start(dump)
        and result.1 == plain.first_opening(dump, sizes)
    }
  }

  offset = if start.starts_with(byte_order_mark) { byte_order_mark.size } else { 0 }
  label: List<u8> = if sizes.has_labels { labels.label(1, [], 1) } else { [] }
  splitter = Splitter {
    sizes,
    piece_start: offset,
    counted: Position { offset },
    opening_size: label.size,
  }

  prove every dump: List<u8> {
    if start == dump.first_items(byte_order_mark.size) {
      splitter.follows(dump) and splitter.part_end(dump) == plain.first_end(dump, sizes)
    }
  } by {
    // It starts where the plain splitter does, and looks for the same end.
    plain.start_is_sound(dump)
    prove splitter.reading(dump) == plain.first_reading(dump)
    search_begins(splitter.search(), splitter.reading(dump), dump, sizes, label.size)
  }

  (splitter, start[..offset] + label)
}

// Scans the piece as far as the next cut. `is_last` says that it reaches the end of the dump.
pub fn Splitter.scan(edit self, piece: [u8], is_last: Bool) -> Progress {
  require is_last or piece.size >= @sizes.min_piece_size()
  claim terminates

  // Unless it goes back, a part ends only outside every string, block and transaction, once it has
  // reached the target.
  claim if succeeds and result is :cut(cut) and not cut.is_earlier() {
    @lexer.is_outside()
      and @open_blocks == 0
      and @transaction is none
      and @piece_start - cut.unsure >= old @part_start + @sizes.target
  }

  // It ends between statements, where nothing is left out, or between rows, where a comma is.
  claim if succeeds and result is :cut(cut) and not cut.is_earlier() {
    0 <= cut.scanned - cut.unsure < piece.size
      and if @state is :between {
        cut.seam.gap == 0
      } else {
        @state is :after_comma and piece.get(cut.scanned - 1) == ',' and cut.seam.gap == 1
      }
  }

  // A dump that stops in a statement or a transaction is refused.
  claim if succeeds and result is :finished {
    is_last and @state is :between and @transaction is none
  }

  // It does just what the plain splitter does with the whole dump. So it passes no place at which
  // the part should end, adds the same text at a cut, and refuses only what that one does.
  claim every dump: List<u8> {
    if (old self).is_given(dump, piece, is_last) {
      part_end = (old self).part_end(dump)
      if fails {
        is_refused(dump, @sizes, part_end)
      } else {
        match result {
          :more(_) => @follows(dump) and @part_end(dump) == part_end
          :cut(cut) => part_end is some(last)
            and last.at == @piece_start - cut.unsure
            and last.may_cut(dump)
            and last.open_blocks == 0
            and cut.seam.is_at(last, @opening_after(dump, last))
            and @is_after(dump, last)
          :finished => part_end is some(last) and last.at == dump.size
        }
      }
    }
  }

  claim if succeeds { @part_number == old @part_number + Int(result is :cut(_)) }

  // It leaves no more than the lookahead unscanned, unless it cuts.
  claim if succeeds and result is :more(size) {
    not is_last
      and piece.size - @sizes.min_piece_size() < size <= piece.size
      and @piece_start == old @piece_start + size
      and @part_start == old @part_start
      and @opening_size == old @opening_size
      and @latest_place() >= (old self).latest_place()
  }

  // It only goes back under a limit, and only takes back what came after the latest place.
  claim if succeeds and result is :cut(cut) and cut.is_earlier() {
    @sizes.limit is not none and @piece_start - cut.unsure >= (old self).latest_place()
  }

  claim if succeeds and result is :cut(cut) {
    cut.scanned <= piece.size
      and @piece_start == old @piece_start + cut.scanned
      and @part_start == @piece_start - cut.unsure + cut.seam.gap
      and @latest_place() == @part_start
      and cut.seam.ending.size <= max_ending_size
      and cut.seam.opening.size <= @sizes.max_opening_size()
  }

  var at: Size = 0
  loop {
    decreases @piece_start + piece.size - min(@latest_place(), @piece_start + piece.size)
    invariant at <= piece.size and @latest_place() >= (old self).latest_place()
    invariant every dump: List<u8> { @keeps_lines(old self, dump, piece) }
    invariant every dump: List<u8> {
      if (old self).is_given(dump, piece, is_last) {
        @is_in_step(dump, at, (old self).part_end(dump))
      }
    }

    match @seek(piece, at, is_last) {
      :beyond(scanned) => {
        @move_on(piece, scanned)
        return :more(scanned)
      }
      :place(found) => at = found
    }

    prove every dump: List<u8> {
      if (old self).is_given(dump, piece, is_last) {
        @is_at(dump, piece, at, is_last)
          and @is_at_place(dump, piece, at)
          and (old self).part_end(dump) == @search().end_at(dump, @reading_at(@piece_start + at))
      }
    } by {
      search_stops(@search(), @reading_at(@piece_start + at), dump)
    }

    if @full_at() is some(full_at)
        and @end_with_ending(piece, at) > full_at
        and not @fits_later(piece, at, is_last, full_at) {
      return :cut(@cut_earlier(piece, at))
    }

    prove every dump: List<u8> {
      if (old self).is_given(dump, piece, is_last) { @can_end_from(dump, at) }
    }

    if at == piece.size { return :finished }
    if @piece_start + at >= @target_at() { return :cut(@cut(piece, at)) }
    @pass_place(piece, at)
  }
}

// How many of the last bytes that were scanned may yet be taken back by an earlier cut.
pub fn Splitter.unsure(self) -> Size {
  if @sizes.limit is none { 0 } else { @piece_start - @latest_place() }
}

// These three are offsets in the dump.
pub fn Splitter.latest_place(self) -> Size { max(@session.marked_at, @part_start) }
fn Splitter.target_at(self) -> Int { @part_start + @sizes.target }
fn Splitter.full_at(self) -> Int? { @part_start + (try @sizes.limit) - @opening_size }

// The offset of the place `piece[at]`, plus what a cut there would add to the part.
fn Splitter.end_with_ending(self, piece: [u8], at: Size) -> Int {
  claim result
    == @piece_start + at + if at == piece.size { 0 } else { @reading_at(0).ending().size }
  claim result <= @piece_start + at + max_ending_size

  if at == piece.size { return @piece_start + at }
  terminator = @session.terminator
  row_ending = if @state is :after_row { terminator.size + 1 } else { 0 }
  @piece_start + at + row_ending + session.closing_script(terminator).size
}

// A part that has no room for its ending here may still fit a few bytes on, where a cut adds less.
// The piece shows that far, so a copy of this splitter, with no limit, tries each of those places.
fn Splitter.fits_later(self, piece: [u8], from: Size, is_last: Bool, full_at: Int) -> Bool {
  proved require from <= piece.size, @end_with_ending(piece, from) > full_at
  proved require is_last or from + lexer.lookahead + max_ending_size < piece.size
  claim terminates
  claim every dump: List<u8> {
    if @is_at(dump, piece, from, is_last) and @is_at_place(dump, piece, from) {
      result == @has_fit(dump, from, @part_start + @sizes.target, full_at)
    }
  }

  last = min(full_at, @target_at()) - @piece_start
  if from >= last { return false }
  var ahead = Splitter { ..self, sizes: Sizes { target: 1 }, mark: Mark {} }, at = from
  while at < last {
    spec due = @part_start + @sizes.target

    decreases last - min(at, last)
    invariant from <= at <= piece.size and ahead.end_with_ending(piece, at) > full_at
    invariant ahead.piece_start == @piece_start and ahead.sizes == Sizes { target: 1 }
    invariant every dump: List<u8> {
      if @is_at(dump, piece, from, is_last) and @is_at_place(dump, piece, from) {
        ahead.can_try(dump, piece, at)
          and ahead.has_fit(dump, at, due, full_at) == @has_fit(dump, from, due, full_at)
      }
    }

    ahead.part_start = @piece_start + at
    prove every dump: List<u8> {
      if @is_at(dump, piece, from, is_last) and @is_at_place(dump, piece, from) {
        ahead.is_at(dump, piece, at, is_last)
          and @has_fit(dump, from, due, full_at)
            == (ahead.end_from(dump, at) is some(next)
              and next.last_fit(dump, due, full_at) is not none)
      }
    } by {
      trial_begins(ahead, dump, piece, at, due, full_at)
    }

    // Any damage is found again, unless the dump is refused before then.
    :place(found) = (ahead.seek(piece, at, is_last) catch _ { return false }) else return false
    at = found
    prove every dump: List<u8> {
      if @is_at(dump, piece, from, is_last) and @is_at_place(dump, piece, from) {
        ahead.has_fit(dump, at, due, full_at) == @has_fit(dump, from, due, full_at)
          and (ahead.end_with_ending(piece, at) > full_at or ahead.has_fit(dump, at, due, full_at))
      }
    } by {
      place = ahead.reading_at(@piece_start + at)
      search_stops(ahead.search(), place, dump)
      prove ahead.end_from(dump, at) == place
    }

    if ahead.end_with_ending(piece, at) <= full_at { return true }
  }

  false
}

// Where `seek` stopped. The dump's end is a place too, and is the only one at a piece's end.
type Found = place(Size) | beyond(Size)

// Goes on to the first place, from `due_at` on, at which a part may end. With a limit, it leaves
// the mark at the last one that it passed.
fn Splitter.seek(edit self, piece: [u8], from: Size, is_last: Bool) -> Found {
  require is_last or piece.size >= @sizes.min_piece_size()
  proved require from <= piece.size
  claim terminates
  claim @latest_place() >= (old self).latest_place()
  claim every dump: List<u8> { fails or @keeps_lines(old self, dump, piece) }
  claim @sizes.limit is not none
    or (identical(@mark, old @mark) and @session.marked_at == old @session.marked_at)
  claim if succeeds and result is :beyond(at) {
    not is_last and from <= at and piece.size - @sizes.min_piece_size() < at <= piece.size
  }

  claim if succeeds and result is :place(at) {
    from <= at <= piece.size
      and @transaction is none
      and @open_blocks == 0
      and if at == piece.size {
        is_last and @state is :between
      } else {
        @piece_start + at >= @search().next_due()
          and (is_last or at + @sizes.min_piece_size() <= piece.size)
          and @lexer.is_outside()
          and (@state is :between or (@state is :after_row and piece[at] == ','))
      }
  }

  claim every dump: List<u8> {
    if (old self).is_at(dump, piece, from, is_last) {
      end = (old self).end_from(dump, from)
      if fails {
        is_refused(dump, @sizes, end)
      } else {
        match result {
          :beyond(at) => @is_in_step(dump, at, end)
          :place(at) => @is_in_step(dump, at, end) and @is_at_place(dump, piece, at)
        }
      }
    }
  }

  end = if is_last { piece.size } else { piece.size + 1 - @sizes.min_piece_size() }
  (due, has_limit) = (@due_at() - @piece_start, @sizes.limit is not none)
  var at = from
  loop {
    decreases piece.size - at
    invariant from <= at <= piece.size and @due_at() == @piece_start + due
    invariant @latest_place() >= (old self).latest_place()
    invariant every dump: List<u8> { @keeps_lines(old self, dump, piece) }
    invariant has_limit
      or (identical(@mark, old @mark) and @session.marked_at == old @session.marked_at)
    invariant every dump: List<u8> {
      if (old self).is_at(dump, piece, from, is_last) {
        @is_in_step(dump, at, (old self).end_from(dump, from))
      }
    }

    at = @lexer.skip_to_token(piece, at, end)
    prove every dump: List<u8> {
      if (old self).is_at(dump, piece, from, is_last) {
        @is_in_step(dump, at, (old self).end_from(dump, from))
          and (at >= end
            or @reading_from(dump, @piece_start + at) == @reading_at(@piece_start + at))
      }
    }

    if at >= end { break }
    (token, token_end) = if @state is :after_delimiter {
      lexer.new_terminator_at(piece, at)
    } else {
      lexer.token_at(piece, at, @session.terminator)
    }

    prove every dump: List<u8> {
      if (old self).is_at(dump, piece, from, is_last) {
        @steps_as_plain(dump, token, piece, at, token_end)
      }
    } by {
      token_is_seen(self, dump, token, piece, at, token_end)
    }

    if at >= due and @may_cut_before(token) { return :place(at) }
    spec unmarked = self
    if has_limit { @keep_mark(token, piece, at) }
    prove identical(@reading_at(@piece_start + at), unmarked.reading_at(@piece_start + at))
    prove every dump: List<u8> {
      if (old self).is_at(dump, piece, from, is_last) {
        @steps_on(dump, at, (old self).end_from(dump, from))
          and @steps_as_plain(dump, token, piece, at, token_end)
      }
    } by {
      prove @is_in_step(dump, at, (old self).end_from(dump, from))
      search_steps(@search(), @reading_at(@piece_start + at), dump, @sizes)
      search_has_passed(@search(), @reading_at(@piece_start + at), dump)
    }

    @follow(token, piece, at, token_end)
    @lexer.enter_token(token, piece, at, token_end)
    prove every dump: List<u8> {
      if (old self).is_at(dump, piece, from, is_last) {
        @is_in_step(dump, token_end, (old self).end_from(dump, from))
      }
    }

    at = if @state is :after_row { @skip_rows(piece, token_end, due) } else { token_end }
  }

  if not is_last { return :beyond(at) }
  prove every dump: List<u8> {
    if (old self).is_at(dump, piece, from, is_last) {
      reading = @reading_from(dump, dump.size)
      (reading.at == dump.size and reading.is_place(dump))
        or is_refused(dump, @sizes, (old self).end_from(dump, from))
    }
  } by {
    reading = @reading_from(dump, dump.size)
    if not reading.is_place(dump) { search_fails(@search(), reading, dump, @sizes) }
  }

  @check_end()
  :place(piece.size)
}

// Returns the offset from which a place has to be looked at. Before it, the part hasn't reached the
// target, and has room for any ending.
fn Splitter.due_at(self) -> Int {
  full_at = @full_at() else return @target_at()
  max(min(@target_at(), full_at - max_ending_size + 1), @latest_place() + 1)
}

fn Splitter.keep_mark(edit self, token: Token, piece: [u8], at: Size) {
  proved require @sizes.limit is not none,
    not @may_cut_before(token) or @piece_start + at < @due_at()
  claim @due_at() == (old self).due_at() and @latest_place() >= (old self).latest_place()
  claim not @may_cut_before(token) or @piece_start + at <= @latest_place()
  claim @is_same_but_mark(old self)
  claim every dump: List<u8> { @keeps_lines(old self, dump, piece) }
  claim every dump: List<u8> {
    reading = (old self).reading_at(@piece_start + at)
    if (old self).follows_from(dump, @piece_start + at)
        and (old self).reading_from(dump, @piece_start + at) == reading
        and reading.may_cut(dump) == @may_cut_before(token) {
      @is_in_step(dump, at, (old self).end_from(dump, at))
    }
  }

  if @may_cut_before(token) {
    if @piece_start + at > @latest_place() { @pass_place(piece, at) }
  } else if @state is :after_comma and @mark.is_between_rows {
    @mark.first = @locate(piece, at)
  }
}

// Marks a place that the part goes on past, where it fits or is known to fit later.
fn Splitter.pass_place(edit self, piece: [u8], at: Size) {
  proved require @state is :between | :after_row, @transaction is none, @sizes.limit is not none
  proved require @latest_place() < @piece_start + at < @target_at()
  claim @session.marked_at == @piece_start + at and @is_same_but_mark(old self)
  claim every dump: List<u8> { @keeps_lines(old self, dump, piece) }
  claim every dump: List<u8> {
    reading = (old self).reading_at(@piece_start + at)
    if (old self).follows_from(dump, @piece_start + at)
        and (old self).reading_from(dump, @piece_start + at) == reading
        and reading.may_cut(dump)
        and (old self).can_end_from(dump, at) {
      @is_in_step(dump, at, (old self).end_from(dump, at))
    }
  }

  @mark_here(piece, at)
  prove every dump: List<u8> {
    reading = (old self).reading_at(@piece_start + at)
    if (old self).follows_from(dump, @piece_start + at)
        and (old self).reading_from(dump, @piece_start + at) == reading
        and reading.may_cut(dump)
        and (old self).can_end_from(dump, at) {
      @is_in_step(dump, at, (old self).end_from(dump, at))
    }
  } by {
    reading = (old self).reading_at(@piece_start + at)
    mark_moves((old self).search(), reading, reading, reading, dump)
  }
}

fn Splitter.mark_here(edit self, piece: [u8], at: Size) {
  proved require @state is :between | :after_row, @transaction is none
  claim @session.marked_at == @piece_start + at >= old @session.marked_at
    and @is_same_but_mark(old self)
  claim @mark.is_between_rows == (@state is :after_row)
  claim every dump: List<u8> { @keeps_lines(old self, dump, piece) }

  spec reading = (old self).reading_at(old @piece_start + at)
  claim if (old self).can_mark(reading) { @marked_reading() == reading }

  if @state is :after_row {
    @mark_comma(piece, at)
  } else {
    @mark_statement(@locate(piece, at), proof_only(@statement.offset))
  }
}

fn Splitter.mark_statement(edit self, statement: Position, earlier_at: ProofOnly<Int>) {
  claim @session.marked_at == statement.offset >= old @session.marked_at
    and @is_same_but_mark(old self)
  claim not @mark.is_between_rows and @mark.statement_at == earlier_at
  claim @mark.line == statement.line
  claim if (old self).is_set_before(statement.offset) { @has_marked_session() }

  @session.mark(statement.offset)
  (@mark.is_between_rows, @mark.line, @mark.first) = (false, statement.line, statement)
  (@mark.statement_at, @mark.name_at) = (earlier_at, proof_only(@name_at))
  @mark.header.clear()
}

inline fn Splitter.mark_comma(edit self, piece: [u8], at: Size) {
  claim @session.marked_at == @piece_start + at >= old @session.marked_at
    and @is_same_but_mark(old self)
  claim @mark.is_between_rows and @mark.statement_at == @statement.offset
  claim every dump: List<u8> { @keeps_lines(old self, dump, piece) }
  claim @mark.header == if old @mark.header.size == 0 { @held } else { old @mark.header }
  claim if (old self).is_set_before(@piece_start + at) { @has_marked_session() }

  @session.mark(@piece_start + at)
  @mark.is_between_rows = true
  if @sizes.has_labels { @mark.line = @locate(piece, at).line }
  (@mark.statement_at, @mark.name_at) = (proof_only(@statement.offset), proof_only(@name_at))

  // A header may be long, so it's only copied for an insert's first comma.
  if @mark.header.is_empty() { @mark.header.extend(@held) }
}

fn Splitter.may_cut_before(self, token: Token) -> Bool {
  @transaction is none and grammar.is_boundary(@state, token)
}

// Passes over rows, and inserts like this one, but not over a place at which the part should end.
fn Splitter.skip_rows(edit self, piece: [u8], from: Size, due: Int) -> Size {
  proved require piece.get(from - 1) == '(', @state is :after_row, @lexer.is_in_group()
  proved require @piece_start + due == @due_at()
  claim from <= result <= piece.size
  claim every dump: List<u8> { @keeps_lines(old self, dump, piece) }
  claim @due_at() == (old self).due_at() and @latest_place() >= (old self).latest_place()
  claim @sizes.limit is not none
    or (identical(@mark, old @mark) and @session.marked_at == old @session.marked_at)
  claim every dump: List<u8> {
    if lexer.is_piece(dump, @piece_start, piece)
        and (old self).follows_from(dump, @piece_start + from)
        and (old self).latest_place() < @piece_start + from {
      @is_in_step(dump, result, (old self).end_from(dump, from))
    }
  }

  limit = if @transaction is none { min(due, piece.size) } else { piece.size }
  if limit <= from { return from }
  reach = inserts.skip(piece[..limit], from, @session.terminator, @held)
  if reach.statement is some(start) { @statement = @locate(piece, start) }
  spec earlier_at = if reach.earlier_statement is some(start) {
    @piece_start + start
  } else {
    old @statement.offset
  }

  if @sizes.limit is not none and @transaction is none {
    if reach.comma is some(comma) {
      @mark_comma(piece, comma)
      @mark.first = @locate(piece, piece.skip(comma + 1, lexer.blanks))
    } else if reach.statement is not none {
      @mark_statement(@statement, proof_only(earlier_at))
    }
  }

  prove every dump: List<u8> {
    if lexer.is_piece(dump, @piece_start, piece)
        and (old self).follows_from(dump, @piece_start + from)
        and (old self).latest_place() < @piece_start + from {
      @is_in_step(dump, reach.at, (old self).end_from(dump, from))
    }
  } by {
    (search, first) = ((old self).search(), (old self).reading_from(dump, @piece_start + from))
    run = inserts.Run { dump, start: @piece_start, first, due: search.next_due() }
    after = run.reading_at(reach)
    prove run.begins(piece[..limit], from, @session.terminator, @held) and run.agrees(reach)
    prove @reading_from(dump, @piece_start + reach.at) == after
    if @sizes.limit is not none and @transaction is none and reach.place() is some(place) {
      at_place = inserts.Run { ..run, due: @piece_start + place }
      past_place = inserts.Run { ..run, due: @piece_start + place + 1 }
      prove at_place.begins(piece[..limit], from, @session.terminator, @held)
        and at_place.agrees(reach)
      prove past_place.begins(piece[..limit], from, @session.terminator, @held)
        and past_place.agrees(reach)
      marked = at_place.reading_before(reach)
      prove first.part_end(dump, marked.at) == marked and marked.may_cut(dump)
      marking_is_sound(old self, first, dump)
      prove (old self).is_set_before(marked.at)
      prove @marked_reading() == marked
      prove search.full_at is some(full_at) and marked.fits(dump, full_at)
      mark_moves(search, first, marked, after, dump)
      prove @search() == Search { ..search, marked }
      prove after.is_sound(dump)
    } else {
      prove run.leads_to(reach)
      mark_stays(search, first, after, dump)
      prove @search() == search
    }

    prove appears_at(dump, @held, @statement.offset)
  }

  reach.at
}

// Ends the part at the place `piece[at]`.
fn Splitter.cut(edit self, piece: [u8], at: Size) -> Cut {
  proved require @state is :between | :after_row,
    @transaction is none,
    at < piece.size,
    @lexer.is_outside()
  claim @state == if old @state is :after_row { State.after_comma } else { :between }
  claim result.unsure == result.seam.gap == if old @state is :after_row { 1 } else { 0 }
  claim result.scanned == at + result.seam.gap
  claim @piece_start == old @piece_start + result.scanned
    and @part_start == @piece_start
    and @latest_place() == @part_start
    and @part_number == old @part_number + 1
  claim result.seam.ending.size <= max_ending_size
    and result.seam.opening.size <= @sizes.max_opening_size()

  // The next part begins with every setting in force, in order, the terminator, and any header.
  spec end = (old self).reading_at(old @piece_start + at)
  claim every dump: List<u8> {
    if (old self).is_at(dump, piece, at, false)
        and (old self).is_at_place(dump, piece, at)
        and (old self).has_true_lines(dump)
        and end.at > 0 {
      result.seam.is_at(end, @opening_after(dump, end)) and @is_after(dump, end)
    }
  }

  @mark_here(piece, at)
  seam = @begin_part()
  if @state is :after_row { @state = :after_comma }
  @move_on(piece, at + seam.gap)
  prove every dump: List<u8> {
    if (old self).is_at(dump, piece, at, false)
        and (old self).is_at_place(dump, piece, at)
        and (old self).has_true_lines(dump)
        and end.at > 0 {
      seam.is_at(end, @opening_after(dump, end)) and @is_after(dump, end)
    }
  } by {
    marking_is_sound(old self, end, dump)
    boundary_is_seen(end, dump)
    plain.step_is_sound(end, dump)
    prove @reading(dump) == end.resumed(dump)
    search_begins(@search(), end.resumed(dump), dump, @sizes, @opening_size)
  }

  Cut { scanned: at + seam.gap, unsure: seam.gap, seam }
}

// Ends the part at the mark, since it doesn't fit at the next place, `piece[at]`, or any later one.
fn Splitter.cut_earlier(edit self, piece: [u8], at: Size) -> Cut {
  proved require @state is :between | :after_row, @sizes.limit is not none
  claim fails == (old @session.marked_at <= old @part_start)
  claim if succeeds {
    result.scanned == at
      and result.is_earlier()
      and @piece_start == old @piece_start + at
      and @piece_start - result.unsure == old @session.marked_at
      and @part_start == old @session.marked_at + result.seam.gap
      and @latest_place() == @part_start
      and @part_number == old @part_number + 1
      and result.seam.ending.size <= max_ending_size
      and result.seam.opening.size <= @sizes.max_opening_size()
  }

  spec end = (old self).marked_reading()
  claim every dump: List<u8> {
    if succeeds
        and (old self).is_at(dump, piece, at, false)
        and (old self).is_at_place(dump, piece, at)
        and (old self).has_true_lines(dump) {
      end.may_cut(dump)
        and result.seam.is_at(end, @opening_after(dump, end))
        and @is_after(dump, end)
    }
  }

  if @session.marked_at <= @part_start {
    part_size = @opening_size + @end_with_ending(piece, at) - @part_start
    fail Flaw { problem: :over_limit, position: @mark.first, part_size }
  }

  @move_on(piece, at)
  unsure = @unsure()
  cut = Cut { scanned: at, unsure, seam: @begin_part() }
  if not cut.is_earlier() { panic("there's a row or a statement between two places") }
  prove every dump: List<u8> {
    if (old self).is_at(dump, piece, at, false)
        and (old self).is_at_place(dump, piece, at)
        and (old self).has_true_lines(dump) {
      cut.seam.is_at(end, @opening_after(dump, end)) and @is_after(dump, end)
    }
  } by {
    reading = (old self).reading_at(@piece_start)
    search_goes_back((old self).search(), reading, dump, @sizes, @part_number)
    search_begins(@search(), reading, dump, @sizes, @opening_size)
  }

  cut
}

// Begins a part at the mark. Between rows, a terminator takes the comma's place, and the new part
// repeats the header.
fn Splitter.begin_part(edit self) -> Seam {
  spec end = (old self).marked_reading()
  claim every dump: List<u8> {
    if session.is_in_order(@session.marked) and (old self).has_true_lines(dump) {
      result.is_at(end, @opening_after(dump, end))
    }
  }

  claim result.ending.size <= max_ending_size and result.opening.size <= @sizes.max_opening_size()
  claim result.gap == if @mark.is_between_rows { 1 } else { 0 }
  claim @part_start == @session.marked_at + result.gap and @opening_size == result.opening.size
  claim @mark.header.size == 0
    and @mark.line == old @mark.line
    and @part_number == old @part_number + 1

  var seam = Seam { opening: @session.restore_script() }
  if @mark.is_between_rows {
    (seam.ending, seam.gap) = (concat([@session.marked_terminator, "\n"]), 1)
    seam.opening.append(replace(edit @mark.header, []))
  }

  @part_number += 1
  if @sizes.has_labels {
    seam.opening = labels.label(@part_number, seam.opening, @mark.line) + seam.opening
  }

  seam.ending.extend(session.closing_script(@session.marked_terminator))
  (@part_start, @opening_size) = (@session.marked_at + seam.gap, seam.opening.size)
  seam
}

// Takes the grammar's step for the token `piece[at..token_end]`.
inline fn Splitter.follow(edit self, token: Token, piece: [u8], at: Size, token_end: Size) {
  proved require at < token_end <= piece.size
  proved require if @state is :after_delimiter and token is :terminator {
    lexer.is_terminator(piece[at..token_end])
  }

  claim every dump: List<u8> {
    if lexer.is_piece(dump, @piece_start, piece)
        and appears_at(dump, old @held, old @statement.offset) {
      lexeme = Lexeme { token, from: @piece_start + at, to: @piece_start + token_end }
      changed = (old self).reading_at(lexeme.from).with_token(dump, lexeme)
      if fails {
        changed is none
      } else {
        changed == @reading_at(lexeme.from) and appears_at(dump, @held, @statement.offset)
      }
    }
  }

  claim if succeeds and @state is :after_row { token is :group }
  claim every dump: List<u8> { fails or @keeps_lines(old self, dump, piece) }

  if @state is :between {
    @statement = @locate(piece, at)
    @held.clear()
  }

  @open_blocks += grammar.blocks_opened(@state, token)
  is_inner = token is :terminator and @open_blocks > 0
  (state, action) = grammar.step(@state, if is_inner { :semicolon } else { token })
  @state = state
  match action {
    :carry_on => {}
    :need_block(problem) => if @open_blocks == 0 { @refuse(problem, piece, at) }
    :begin_transaction => {
      if @transaction is not none { @refuse_statement(:nested_transaction) }
      @transaction = @statement
    }
    // A stray COMMIT or SAVEPOINT means a transaction that isn't seen to begin, and may be cut.
    :need_transaction(problem) => if @transaction is none { @refuse_statement(problem) }
    :end_transaction => @transaction = none
    :mark_name => @name_at = @piece_start + at - @statement.offset
    :keep_setting | :keep_database => @keep_setting(piece, at, action is :keep_setting)
    :change_terminator => @session.set_terminator(piece[at..token_end])
    :keep_header => if not @hold(piece, token_end) { @refuse_statement(:header_too_large) }
    :refuse(problem) => @refuse(problem, piece, at)
  }
}

// Records the SET or USE statement that ends at `piece[at]`. The database has the empty name.
fn Splitter.keep_setting(edit self, piece: [u8], at: Size, is_named: Bool) {
  claim @session.terminator == old @session.terminator
  claim every dump: List<u8> {
    if lexer.is_piece(dump, @piece_start, piece)
        and at <= piece.size
        and appears_at(dump, old @held, @statement.offset) {
      latest = plain.setting_at(
        dump,
        @statement.offset,
        @piece_start + at,
        if is_named { some(Int(@name_at)) } else { none },
      )
      settings = session.with_setting(old @session.in_force, latest)
      if session.total_size(settings) > 1 << 20 {
        fails
      } else {
        succeeds and @session.in_force == settings and appears_at(dump, @held, @statement.offset)
      }
    }
  }

  if not @hold(piece, at) { @refuse_statement(:settings_too_large) }
  name: List<u8> = if is_named { lexer.word_at(@held, @name_at).lower_ascii() } else { [] }
  setting = Setting { statement: @held, offset: @statement.offset }
  if not @session.set(name, setting) { @refuse_statement(:settings_too_large) }
}

// Makes `held` the whole statement as far as `piece[..to]`, or returns false if that's too long.
fn Splitter.hold(edit self, piece: [u8], to: Size) -> Bool {
  claim every dump: List<u8> {
    if lexer.is_piece(dump, @piece_start, piece)
        and to <= piece.size
        and appears_at(dump, old @held, @statement.offset) {
      statement = plain.excerpt(dump, @statement.offset, @piece_start + to)
      appears_at(dump, @held, @statement.offset)
        and result == (statement.size <= 1 << 20)
        and (not result or @held == statement)
    }
  }

  if @piece_start + to - @statement.offset > max_held_size { return false }
  @held.extend(piece[@statement.offset + @held.size - @piece_start..to])
  true
}

// A dump that stops in the middle of something has probably been cut short.
fn Splitter.check_end(self) {
  if @lexer.unclosed() is some(problem) { @refuse_statement(problem) }
  if @open_blocks > 0 { @refuse_statement(:unclosed_block) }
  if @state is not :between { @refuse_statement(:no_terminator) }
  if @transaction is some(position) { fail Flaw { problem: :unclosed_transaction, position } }
}

fn Splitter.refuse_statement(self, problem: Problem) -> never {
  fail Flaw { problem, position: @statement }
}

fn Splitter.refuse(edit self, problem: Problem, piece: [u8], at: Size) -> never {
  fail Flaw { problem, position: @locate(piece, at) }
}

// Leaves the piece, whose byte `at` will be the first of the next one.
fn Splitter.move_on(edit self, piece: [u8], at: Size) {
  // A statement that's too long is only refused if it turns out to be needed.
  if @state.is_held { _ = @hold(piece, at) }
  @piece_start = @locate(piece, at).offset
}

// Returns the position of `piece[at]`, which can't be before the last one that was asked for.
fn Splitter.locate(edit self, piece: [u8], at: Size) -> Position {
  claim every dump: List<u8> { @keeps_lines(old self, dump, piece) }

  newlines = lines.count_newlines(piece[@counted.offset - @piece_start..at])
  @counted = Position { offset: @piece_start + at, line: @counted.line + newlines }
  prove every dump: List<u8> { @keeps_lines(old self, dump, piece) } by {
    lines.lines_add_up(dump, old @counted.offset, @counted.offset)
  }

  @counted
}
