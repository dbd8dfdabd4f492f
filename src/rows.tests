import random
import ./samples

const block_size = 64

// The same job, a byte at a time.
fn plain_skip(text: [u8], from: Size) -> (Size, Size?) {
  var closes = List<Size>(), at = from, depth = 1, quote: u8? = none
  while at < text.size {
    rest = text[at..]
    if quote is not none {
      if rest[0] == '\\' { at += 1 }
      if rest[0] == quote { quote = none }
    } else if ["--", "/*", "\\", "`"].any(unknown => rest.starts_with(unknown)) {
      break
    } else if rest[0] is '\'' | '"' {
      quote = rest[0]
    } else if rest[0] == '(' {
      depth += 1
    } else if rest[0] == ')' {
      depth -= 1
      if depth == 0 {
        closes.push(at)
        after_blanks =
          rest[min(2, rest.size)..].first_where(byte => byte is not ' ' | '\t' | '\r' | '\n')
        if not rest.starts_with("),") or after_blanks != '(' { break }
      }
    }

    at += 1
  }

  (closes.last() else from, closes.get(closes.size - 2).map(close => close + 1))
}

fn fast_skip(text: [u8], from: Size) -> (Size, Size?) {
  var ahead = Stops.new()
  skip(text, from, edit ahead)
}

// `skip` leaves the last bytes of a text alone, so this adds some that don't matter.
fn padded(text: [u8]) -> List<u8> { concat([text, " ".repeat(block_size + 4)]) }

test "it stops at the end of the last row that it understands, and gives the comma before it" {
  expect fast_skip(padded("(1),(')'),\n(f(2));"), 1) == (16, 9)
  expect fast_skip(padded("(1),(2 -- )\n),(3)"), 1) == (2, none)
  expect fast_skip(padded(`("')",'")'),(4/2)`), 1) == (16, 11)
  expect fast_skip(padded("(`a`),(2)"), 1) == (1, none)
  expect fast_skip(padded("(1) (2)"), 1) == (2, none)
  expect fast_skip(padded("(),()"), 1) == (4, 2)
  expect fast_skip(padded("(1),{" ".repeat(999)}(2)"), 1) == (1005, 3)
}

test "each mark is understood on either side of a block's or a window's edge" {
  for width in 0..2 * block_size + 4 {
    for mark in [
      "--",
      "/*",
      "- -",
      "/",
      "),(",
      "),\r\n(",
      "),,(",
      "'')",
      `'\')'`,
      `'\\'`,
      `'\\\')'`,
      `"')"`,
      `"\")"'")'`,
      `'\\'"\\"`,
      `\"`,
    ] {
      text = padded("({" ".repeat(width)}{mark}),(1)")
      expect fast_skip(text, 1) == plain_skip(text, 1)
    }
  }
}

test "a run of backslashes can be any length" {
  for count in 0..7 * block_size {
    for quote in ["'", "\""] {
      text = padded("({quote}{"\\".repeat(count)}{quote}),({quote})")
      expect fast_skip(text, 1).0 == count + (if count % 2 == 0 { 3 } else { 7 })
    }
  }
}

test "it agrees with the plain version" (seed: u32) {
  var rng = random.new(seed)
  whole = samples.rows(edit rng)
  for text in [padded(whole), padded(samples.damaged(edit rng, whole))] {
    expect fast_skip(text, 1) == plain_skip(text, 1)
  }
}

test "it agrees with the plain version over many windows" (seed: u32) {
  var rng = random.new(seed)
  whole = List.filled_by(rng.below(100), _ => samples.long_row(edit rng)).join(",\n")
  for text in [padded("(1),{whole}"), padded(samples.damaged(edit rng, "(1),{whole}"))] {
    expect fast_skip(text, 1) == plain_skip(text, 1)
  }
}
