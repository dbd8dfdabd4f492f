// What a stop is, worked out a byte at a time. Only claims use this.
part of stops

// The strings in one kind of quote, as they're followed from `origin`, which is outside them.
pub spec data Strings { quote: u8, origin: Int }

pub spec fn Strings.is_escaped(self, text: [u8], at: Int) -> Bool {
  decreases max(at - @origin, 0)

  at > @origin and text.get(at - 1) == '\\' and not @is_escaped(text, at - 1)
}

// Whether one is open just before `at`.
pub spec fn Strings.is_open(self, text: [u8], at: Int) -> Bool {
  decreases max(at - @origin, 0)

  at > @origin
    and @is_open(text, at - 1) != (text.get(at - 1) == @quote and not @is_escaped(text, at - 1))
}

pub spec fn is_mark(text: [u8], at: Int, quote: u8) -> Bool {
  byte = text.get(at) else return false
  (byte is '(' | ')' | '\'' | '"' | '`' | '\\' | '/' and byte != quote)
    or (byte == '-' and text.get(at + 1) == '-')
}

pub spec fn Strings.is_stop(self, text: [u8], at: Int) -> Bool {
  is_mark(text, at, @quote) and not @is_open(text, at)
}

pub spec fn Strings.is_clear(self, text: [u8], from: Int, to: Int) -> Bool {
  every at in from..to { not @is_stop(text, at) }
}
