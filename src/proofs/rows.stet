// Why going from stop to stop finds the `)` that the mode table does.
part of rows

// Where the mode table closes the row, if it's in the state that `strings` has at `at`.
spec fn close_from(text: [u8], strings: stops.Strings, at: Int, depth: Int) -> Int? {
  lexer.group_close(text, lexer.Spot {
    at: if strings.is_escaped(text, at) { at + 1 } else { at },
    mode: if strings.is_open(text, at) { lexer.string_mode(strings.quote) } else { :group },
    groups: depth,
  })
}

// A backslash outside a string escapes nothing, which is why it's a stop.
spec fn is_in_step(text: [u8], strings: stops.Strings, at: Int) -> Bool {
  strings.quote is '\'' | '"'
    and 0 <= strings.origin <= at
    and (strings.is_open(text, at) or not strings.is_escaped(text, at))
}

proof fn byte_is_passed(text: [u8], strings: stops.Strings, at: Int, depth: Int) {
  require is_in_step(text, strings, at),
    at + 1 < text.size,
    depth >= 1,
    not strings.is_stop(text, at)
  claim is_in_step(text, strings, at + 1)
  claim close_from(text, strings, at + 1, depth) == close_from(text, strings, at, depth)
}

proof fn run_is_passed(text: [u8], strings: stops.Strings, from: Int, to: Int, depth: Int) {
  require is_in_step(text, strings, from),
    from <= to < text.size,
    depth >= 1,
    strings.is_clear(text, from, to)
  decreases to - from
  claim is_in_step(text, strings, to)
  claim close_from(text, strings, to, depth) == close_from(text, strings, from, depth)

  if from < to {
    byte_is_passed(text, strings, from, depth)
    run_is_passed(text, strings, from + 1, to, depth)
  }
}

// `after` is what's followed once the stop has been dealt with.
proof fn stop_is_passed(text: [u8], before: stops.Strings, stop: Int, depth: Int) {
  require is_in_step(text, before, stop),
    stop + 1 < text.size,
    depth >= 1,
    before.is_stop(text, stop)

  spec byte = text[stop]
  spec after = if byte is '\'' | '"' { stops.Strings { quote: byte, origin: stop } } else { before }
  spec new_depth = if byte == '(' { depth + 1 } else if byte == ')' { depth - 1 } else { depth }
  claim if new_depth == 0 { close_from(text, before, stop, depth) == stop }
  claim if new_depth > 0
      and (byte is '(' | ')' | '\'' | '"' or (byte == '/' and text[stop + 1] != '*')) {
    is_in_step(text, after, stop + 1)
      and close_from(text, after, stop + 1, new_depth) == close_from(text, before, stop, depth)
  }
}

proof fn row_is_entered(text: [u8], strings: stops.Strings, close: Int, row: Int) {
  require is_in_step(text, strings, close), strings.is_stop(text, close), text[close] == ')'
  require row_after(text, close + 1) == row
  claim is_in_step(text, strings, row)
  claim close_from(text, strings, row, 1) == lexer.group_close(text, lexer.in_group(row))

  prove every i in close..row + 1 { not strings.is_open(text, i) }
}

proof fn one_more_row(text: [u8], from: Int, close: Int, row: Int, next_close: Int) {
  require are_rows(text, from, close), row_after(text, close + 1) == row
  require lexer.group_close(text, lexer.in_group(row)) == next_close
  decreases text.size - from
  claim are_rows(text, from, next_close)

  if lexer.group_close(text, lexer.in_group(from)) is some(first)
      and first != close
      and row_after(text, first + 1) is some(next) {
    one_more_row(text, next, close, row, next_close)
  }
}
