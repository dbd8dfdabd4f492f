// Holds back the bytes that may yet move to the next part, as a part's file can only be added to.
import error
import io

// The first `stored` bytes are in a scratch file, from `start` on, and the later ones in memory.
// More than `limit` could go in no part, so then the dump is going to be refused, and they're lost.
pub type Backlog {
  limit: Size,
  max_in_memory: Size,
  scratch: io.File? = none,
  start: Size = 0,
  stored: Size = 0,
  latest: List<u8> = [],
  is_lost: Bool = false,
}

pub fn Backlog.new(limit: Size, max_in_memory: Size) -> Backlog { Backlog { limit, max_in_memory } }

fn Backlog.size(self) -> Size { @stored + @latest.size }

// Takes the bytes, and passes on all but the last `unsure` of those that it has. `new_scratch` is
// called the first time that they outgrow the memory.
pub fn Backlog.pass_on(
  edit self,
  bytes: [u8],
  unsure: Size,
  new_scratch: fn() -> io.File fails error.Error,
  add: fn([u8]) fails error.Error,
) {
  require unsure <= @size() + bytes.size

  (from_held, from_bytes) =
    (min(@size() + bytes.size - unsure, @size()), max(bytes.size - unsure, 0))
  if from_held > 0 { @release(from_held, add) }
  add(bytes[..from_bytes])
  @hold(bytes[from_bytes..], new_scratch)
}

// Leaves out the first `count` bytes.
pub fn Backlog.skip(edit self, count: Size) {
  from_scratch = min(count, @stored)
  @latest.remove_range(0, count - from_scratch)
  @stored -= from_scratch
  @start = if @stored == 0 { 0 } else { @start + from_scratch }
}

fn Backlog.release(edit self, count: Size, add: fn([u8]) fails error.Error) {
  if @is_lost {
    panic("bytes that were over the limit are wanted for a part")
  }

  from_scratch = min(count, @stored)
  if @scratch is some(file) and from_scratch > 0 {
    var piece = List.filled(min(from_scratch, @max_in_memory), u8(0))
    for at in 0..from_scratch by piece.size {
      size = min(piece.size, from_scratch - at)
      got = file.read_at(@start + at, edit piece[..size]) catch e { fail e.error() }
      if got < size { fail file.error(:changed).error() }
      add(piece[..size])
    }
  }

  add(@latest[..count - from_scratch])
  @skip(count)
}

fn Backlog.hold(edit self, bytes: [u8], new_scratch: fn() -> io.File fails error.Error) {
  @latest.extend(bytes)
  if @latest.size <= @max_in_memory { return }
  if @size() > @limit { @is_lost = true }
  if not @is_lost {
    file = @scratch.take() else new_scratch()
    file.write_at(@start + @stored, @latest) catch e { fail e.error() }
    @scratch = file
  }

  @stored += @latest.size
  @latest.clear()
}
