// Reads a dump, and turns it into the blocks that its parts are written in.
import ./buffers { Buffer }
import ./dumps { Dump }
import ./splitter { Splitter, Target, min_piece_size }

pub type BlockSize = Size where it >= 1

// What comes after a block.
pub type Next = same_part | new_part | nothing

// Each block of a part but its last has a multiple of the block size.
pub data Block { buffer: Buffer, next: Next }

// What was read past a cut has to be moved, so reads are no larger than the target, or than this.
const small_read_size = 16 << 10

// The dump is read and scanned in the buffer that's then sent. `spare` returns an empty one.
pub fn read<E>(
  edit dump: Dump,
  target: Target,
  block_size: BlockSize,
  spare: fn() -> Buffer fails E,
  send: fn(take Block) fails E,
) {
  read_size = max(target, small_read_size)
  var scanner = Splitter.new(target), buffer = spare(), scanned: Size = 0, is_last = false
  loop {
    if not is_last and buffer.size - scanned < min_piece_size {
      goal = min(scanned + read_size, (scanned + 1).round_up(block_size))
      is_last = not dump.read_onto(edit buffer, goal + min_piece_size - buffer.size)
    }

    match scanner.scan(buffer.bytes()[scanned..], is_last) {
      :more(size) => {
        scanned += size
        if scanned < block_size { continue }
        whole = scanned.round_down(block_size)
        var next = spare()
        next.extend(buffer.bytes()[whole..])
        buffer.truncate(whole)
        send(Block { buffer: replace(edit buffer, next), next: :same_part })
        scanned -= whole
      }
      :cut(cut) => {
        var next = spare()
        next.extend(cut.opening)
        next.extend(buffer.bytes()[scanned + cut.resume_at..])
        buffer.truncate(scanned + cut.at)
        buffer.extend(cut.ending)
        send(Block { buffer: replace(edit buffer, next), next: :new_part })
        scanned = cut.opening.size
      }
      :finished => return send(Block { buffer, next: :nothing })
    }
  }
}
