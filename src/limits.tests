// The rules of a limit and of labels, followed word for word over the plain loader's list of
// places.
import ./loader { Place }

// `refusal` is the message for a part that can't fit, and then there are no parts.
pub data Expected { parts: List<List<u8>> = [], refusal: Text? = none }

// The dump has to be valid.
pub fn expected(dump: [u8], target: Size, limit: Size, has_labels: Bool = false) -> Expected {
  places = loader.places(dump) + [Place { at: dump.size, first: dump.size }]
  var parts = List<List<u8>>(), start = Place { at: 0, first: 0 }, from: Size = 0
  loop {
    opening = (if has_labels { label(dump, parts.size + 1, start) } else { "" }) + start.opening
    later = places.filter(place => place.at > from or place.at == dump.size)
    unlimited = later.find_where(place => place.at - from >= target) else (later.size - 1)
    chosen = later[..=unlimited].find_last_where(end => size_of(opening, from, end) <= limit) else {
      line = line_of(dump, start.first)
      size = size_of(opening, from, later[0]).with_commas()
      reason = "this needs a part of {size} bytes, which is over the limit"
      return Expected { refusal: "line {line}, byte {start.first + 1}: {reason}" }
    }

    end = later[chosen]
    text_at = if from == 0 and dump.starts_with("\u{feff}") { 3 } else { from }
    parts.push(concat([dump[from..text_at], opening, dump[text_at..end.at], end.ending]))
    if end.at == dump.size { return Expected { parts } }
    (start, from) = (end, if dump[end.at] == ',' { end.at + 1 } else { end.at })
  }
}

fn line_of(text: [u8], at: Size) -> Int { 1 + text[..at].count(byte => byte == '\n') }

fn label(dump: [u8], number: Size, start: Place) -> Text {
  here = 1 + line_of(start.opening, start.opening.size)
  "-- part {number}: line {here} here is line {line_of(dump, start.at)} of the dump\n"
}

fn size_of(opening: Str, from: Size, end: Place) -> Int {
  opening.size + end.at - from + end.ending.size
}
