// The fast path through a run of inserts that all have the same header, as when each has one row.
//
// A header that's the same bytes under the same terminator is read in the same way, so it only has
// to be compared with the last one.
part proofs/inserts

import ./grammar { State }
import ./lexer
import ./plain { Reading }
import ./rows
import ./stops { Stops }

// `at` is directly inside a row's parentheses, so the lexer can go on from there. `statement` is
// where that row's insert began, if it's a later one, and `comma` is the one before that row, if
// it was passed.
pub data Reach {
  at: Size,
  statement: Size? = none,
  comma: Size? = none,
  earlier_statement: ProofOnly<Size?> = proof_only(none),
}

// The last place that was passed at which a part could end, outside a transaction.
pub spec fn Reach.place(self) -> Size? { @comma else @statement }

pub spec fn Reach.is_after(self, from: Int) -> Bool {
  if @place() is some(place) { from <= place < @at } else { true }
}

// The text from an insert's last `)` to the next one's first `(`, and where the header is in it.
data Joint { text: [u8], header_at: Size }

// The plain splitter's side of a call of `skip`, whose text begins at `start` in the dump. `first`
// is its reading after the row that the call begins in, and the part may end from `due` on.
pub spec data Run { dump: List<u8>, start: Int, first: Reading, due: Int }

// Whether the text is from this dump.
pub spec fn Run.is_over(self, text: [u8]) -> Bool {
  lexer.is_piece(@dump, @start, text)
    and @first.state is :after_row
    and @first.open_blocks == 0
    and lexer.is_terminator(@first.terminator)
}

pub spec fn Run.begins(self, text: [u8], from: Int, terminator: [u8], header: [u8]) -> Bool {
  @is_over(text)
    and @first.is_sound(@dump)
    and @first.at == @token_after_row(from)
    and @first.terminator == terminator
    and @first.header == header
}

pub spec fn Run.token_after_row(self, inside: Int) -> Int {
  lexer.next_token(@dump, lexer.in_group(@start + inside))
}

pub spec fn Run.reading_at(self, reach: Reach) -> Reading {
  statement_at = if reach.statement is some(at) { @start + at } else { @first.statement_at }
  Reading { ..@first, at: @token_after_row(reach.at), statement_at }
}

pub spec fn Run.leads_to(self, reach: Reach) -> Bool {
  @first.leads_to(@reading_at(reach), @dump, @due)
}

// The reading at the last place that was passed.
pub spec fn Run.reading_before(self, reach: Reach) -> Reading {
  if reach.comma is some(comma) { return Reading { ..@reading_at(reach), at: @start + comma } }
  earlier = @reading_at(Reach { at: 0, statement: reach.earlier_statement })
  Reading { ..earlier, state: :between, header: [], at: @start + (reach.statement else 0) }
}

// Whether the plain splitter gets as far, if no part is due before then, and whether a part that's
// due at the last place ends there.
pub spec fn Run.agrees(self, reach: Reach) -> Bool {
  if reach.place() is some(place) and not @first.is_in_transaction and @due <= @start + place {
    @due < @start + place or @first.part_end(@dump, @due) == @reading_before(reach)
  } else {
    @leads_to(reach)
  }
}

// Passes over rows, and on into each next insert that has this header. `from` is just after a row's
// `(`, in an insert that has it.
pub simd fn skip(text: [u8], from: Size, terminator: [u8], header: [u8]) -> Reach {
  require from <= text.size
  proved require text.get(from - 1) == '('

  // The plain splitter gets to the same byte, with nothing else changed, and could cut nowhere
  // after the last place that's reported.
  claim every run: Run {
    if run.begins(text, from, terminator, header) { run.agrees(result) }
  }

  claim from <= result.at <= text.size and result.is_after(from)

  var ahead = Stops.new()
  var reach = Reach { at: from }
  (reach.at, reach.comma) = rows.skip(text, from, edit ahead)
  prove every run: Run {
    if run.begins(text, from, terminator, header) { run.agrees(reach) }
  } by {
    rows_agree(run, text, Reach { at: from }, reach)
  }

  while joint_at(text[reach.at..], terminator, header) is some(joint) {
    invariant ahead.is_for(text) and from <= reach.at <= text.size and reach.is_after(from)
    decreases text.size - reach.at
    invariant every run: Run {
      if run.begins(text, from, terminator, header) { run.agrees(reach) }
    }

    spec found_at = reach.at

    // The blanks in it are usually the same each time too.
    while text[reach.at..].starts_with(joint.text) {
      invariant reach.at > found_at
        or (reach.at == found_at and text[reach.at..].starts_with(joint.text))

      spec last = reach
      reach.earlier_statement = proof_only(reach.statement)
      reach.statement = reach.at + joint.header_at
      (reach.at, reach.comma) = rows.skip(text, reach.at + joint.text.size, edit ahead)
      prove every run: Run {
        if run.begins(text, from, terminator, header) { run.agrees(reach) }
      } by {
        row = last.at + joint.text.size
        joint_agrees(run, text, last, last.at + joint.header_at, Reach {
          ..reach,
          at: row,
          comma: none,
        })

        rows_agree(run, text, Reach { ..reach, at: row, comma: none }, reach)
      }
    }
  }

  reach
}

fn joint_at(text: [u8], terminator: [u8], header: [u8]) -> Joint? {
  claim if result is some(joint) {
    is_joint(joint.text, 0, joint.header_at, joint.text.size, terminator, header)
      and text.starts_with(joint.text)
  }

  if not text.starts_with(")") or not text[1..].starts_with(terminator) { return none }
  header_at = text.skip(1 + terminator.size, lexer.blanks)
  if not text[header_at..].starts_with(header) { return none }
  row_at = text.skip(header_at + header.size, lexer.blanks)
  if text.get(row_at) != '(' { return none }
  Joint { text: text[..row_at + 1], header_at }
}
