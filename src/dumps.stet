// Reads a dump in order, onto the end of its caller's buffer.
import io
import ./buffers { Buffer }

// A large file is read straight into the buffer, which saves copying it. Like a Reader, that stops
// at the size that the file had when it was opened.
pub type Dump = stream(io.Reader) | file(file: io.File, at: Size, size: Size)

// With no path, it's standard input. A file is large if it has over `large_size` bytes.
pub fn open(path: Path?, large_size: Size) -> Dump {
  if path is some(named) and is_large_file(named, large_size) {
    file = io.open(named)
    size = file.size()
    return :file(file, 0, size)
  }

  :stream(io.reader_or_stdin(path))
}

fn is_large_file(path: Path, large_size: Size) -> Bool {
  // Opening it will say what's wrong.
  (io.stat(path) catch _ { none }) is some(stat) and stat.kind is :file and stat.size > large_size
}

// Adds the next `count` bytes to `buffer`, or returns false if there were fewer.
pub fn Dump.read_onto(edit self, edit buffer: Buffer, count: Size) -> Bool {
  start = buffer.size
  match edit self {
    :stream(reader) => while buffer.size < start + count and reader.fill(1) > 0 {
      piece = reader.buffered().first_items(start + count - buffer.size)
      buffer.extend(piece)
      reader.skip(piece.size)
    }
    :file(file, at, size) => {
      expected = min(count, size - at)
      buffer.extend_by(expected, (edit added) => {
        if file.read_at(at, edit added) < expected { fail file.error(:busy) }
      })

      at += expected
    }
  }

  buffer.size == start + count
}
