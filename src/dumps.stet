// Reads a dump in order, onto the end of its caller's buffer.
import file_details
import io
import system
import ./buffers { Buffer }

// A regular file, and how it was when it was opened.
pub data Watched { file: io.File, opened: io.Stat }

// A large file is read straight into the buffer, which saves copying it. Like a Reader, that stops
// at the size that the file had when it was opened.
pub type Dump =
  | stream(reader: io.Reader, small_file: Watched?)
  | file(large_file: Watched, at: Size, size: Size)

pub spec fn Dump.name(self) -> Str {
  match self {
    :stream(reader, _) => reader.name
    :file(watched, _, _) => watched.file.name
  }
}

// How many bytes have been read.
pub spec fn Dump.position(self) -> Int {
  match self {
    :stream(reader, _) => reader.position()
    :file(_, at, _) => at
  }
}

// Whether it will read as far as the end of these contents, and no further.
pub spec fn Dump.spans(self, contents: [u8]) -> Bool {
  @position() <= contents.size and match self {
    :stream(reader, _) => reader.end == system.no_limit
    :file(_, _, size) => size == contents.size
  }
}

// How it was when it was opened, if the file that it reads is watched.
pub spec fn Dump.opened(self) -> io.Stat? {
  match self {
    :stream(reader, some(watched)) if watched.file.name == reader.name => watched.opened
    :stream(_, _) => none
    :file(watched, _, _) => watched.opened
  }
}

// With no path, it's standard input. A file is large if it has over `large_size` bytes.
pub fn open(path: Path?, large_size: Size) -> Dump {
  claim if succeeds { result.position() == 0 }

  // Every regular file is watched, unless it's standard input and can only be read as a stream.
  claim if succeeds and not (path is none and io.open_stdin returned none) {
    any io.File.stat(file) returned stat {
      file.name == result.name() and (stat.kind is not :file or result.opened() == stat)
    }
  }

  claim every contents: List<u8> {
    if succeeds and io.holds(result.name(), contents) { result.spans(contents) }
  }

  file = if path is some(named) {
    io.open(named)
  } else {
    io.open_stdin() else return :stream(io.stdin(), none)
  }

  opened = file.stat()
  if opened.kind is not :file { return :stream(file.into_reader(), none) }
  if opened.size <= large_size {
    reader = file.reader()
    return :stream(reader, Watched { file, opened })
  }

  size = file.size()
  :file(Watched { file, opened }, 0, size)
}

// Whether it's a regular file whose mode doesn't let others read it.
pub fn Dump.is_private(self) -> Bool {
  match self {
    :stream(_, none) => false
    :stream(_, some(watched)) | :file(watched, _, _) =>
      file_details.metadata_of(watched.file).mode & 0o004 == 0
  }
}

// Fails with `:changed` if a regular file's size or time isn't what it was when it was opened.
pub fn Dump.check_unchanged(self) {
  match self {
    :stream(_, none) => {}
    :stream(_, some(watched)) | :file(watched, _, _) => {
      now = watched.file.stat()
      if now.size != watched.opened.size or now.modified != watched.opened.modified {
        fail watched.file.error(:changed)
      }
    }
  }
}

// Adds the next `count` bytes to `buffer`, or returns false if there were fewer.
pub fn Dump.read_onto(edit self, edit buffer: Buffer, count: Size) -> Bool {
  claim never uses files except [files.read]
  claim @name() == (old self).name() and @opened() == (old self).opened()
  claim if succeeds {
    added = buffer.size - old buffer.size
    0 <= added <= count
      and result == (added == count)
      and @position() == (old self).position() + added
  }

  // They're the dump's next bytes, as long as nothing changes it meanwhile.
  claim every contents: List<u8> {
    if succeeds and io.holds((old self).name(), contents) and (old self).spans(contents) {
      @spans(contents)
        and (result or @position() == contents.size)
        and buffer.bytes() == (old buffer).bytes() + contents[(old self).position()..@position()]
    }
  }

  start = buffer.size
  match edit self {
    :stream(reader, _) => while buffer.size < start + count and reader.fill(1) > 0 {
      spec first = (old self).position()

      invariant old self is :stream(before, _)
        and reader.name == before.name
        and reader.end == before.end
      invariant start <= buffer.size <= start + count
        and reader.position() == first + buffer.size - start
      invariant every contents: List<u8> {
        if io.holds((old self).name(), contents) and (old self).spans(contents) {
          reader.position() <= contents.size
            and buffer.bytes() == (old buffer).bytes() + contents[first..reader.position()]
        }
      }

      piece = reader.buffered().first_items(start + count - buffer.size)
      buffer.extend(piece)
      reader.skip(piece.size)
    }
    :file(watched, at, size) => {
      expected = min(count, size - at)
      buffer.extend_by(expected, (edit added) => {
        if watched.file.read_at(at, edit added) < expected { fail watched.file.error(:busy) }
      })

      at += expected
    }
  }

  buffer.size == start + count
}
