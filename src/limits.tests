// The rules of a limit, followed word for word over the plain loader's list of places.
import ./loader { Place }

// `refusal` is the message for a part that can't fit, and then there are no parts.
pub data Expected { parts: List<List<u8>> = [], refusal: Text? = none }

// The dump has to be valid.
pub fn expected(dump: [u8], target: Size, limit: Size) -> Expected {
  places = loader.places(dump) + [Place { at: dump.size, first: dump.size }]
  var parts = List<List<u8>>(), start = Place { at: 0, first: 0 }, from: Size = 0
  loop {
    later = places.filter(place => place.at > from or place.at == dump.size)
    unlimited = later.find_where(place => place.at - from >= target) else (later.size - 1)
    chosen = later[..=unlimited].find_last_where(end => size_of(start, from, end) <= limit) else {
      line = 1 + dump[..start.first].count(byte => byte == '\n')
      size = size_of(start, from, later[0]).with_commas()
      reason = "this needs a part of {size} bytes, which is over the limit"
      return Expected { refusal: "line {line}, byte {start.first + 1}: {reason}" }
    }

    end = later[chosen]
    parts.push(concat([start.opening, dump[from..end.at], end.ending]))
    if end.at == dump.size { return Expected { parts } }
    (start, from) = (end, if dump[end.at] == ',' { end.at + 1 } else { end.at })
  }
}

fn size_of(start: Place, from: Size, end: Place) -> Int {
  start.opening.size + end.at - from + end.ending.size
}
