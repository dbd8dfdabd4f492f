// Reads a dump, and turns it into the blocks that its parts are written in.
part proofs/blocks

import io
import ./buffers { Buffer }
import ./dumps { Dump }
import ./flaws { Flaw }
import ./lexer
import ./plain
import ./splitter { Cut, Seam, Sizes, Splitter }

pub type BlockSize = Size where it >= 1

// What comes after a block.
pub type Next = same_part | new_part | nothing

// Each block of a part but its last has a multiple of the block size.
//
// The last `unsure` bytes so far, which may begin in earlier blocks, have to be held back. If the
// part ends here they move to the next one, and the seam goes before them.
pub data Block { buffer: Buffer, next: Next, unsure: Size = 0, seam: Seam = Seam {} }

// A record of the blocks that have been sent, which only claims read. It takes no memory.
pub type Sent {
  pub readonly parts: ProofOnly<List<List<u8>>> = proof_only([]),
  unfinished: ProofOnly<List<u8>> = proof_only([]),
  unsure: ProofOnly<Size> = proof_only(0),
  pub readonly is_all: ProofOnly<Bool> = proof_only(false),
}
  claim @unsure <= @unfinished.size

// Every block has to be sent through here, or the claims won't see it.
inline fn Sent.send<E>(edit self, take block: Block, send: fn(take Block) fails E) {
  proved require not @is_all

  // No byte is taken back once it has been sent as sure.
  proved require block.seam.gap <= block.unsure <= @unsure + block.buffer.size

  spec bytes = @unfinished + block.buffer.bytes()
  spec end = bytes.size - block.unsure
  spec (part, moved) = (bytes[..end] + block.seam.ending, bytes[end + block.seam.gap..])
  @parts = proof_only(if block.next is :same_part { @parts } else { @parts + [part] })
  @unfinished =
    proof_only(if block.next is :same_part { bytes } else { block.seam.opening + moved })
  @unsure = proof_only(block.unsure - block.seam.gap)
  @is_all = proof_only(block.next is :nothing)
  send(block)
}

// What was read past a cut has to be moved, so reads are no larger than a part, or than this.
const small_read_size = 16 << 10

// Whether these are the dump's contents, and every read so far has agreed with them.
pub spec fn is_source(dump: Dump, contents: [u8]) -> Bool {
  io.holds(dump.name(), contents) and dump.spans(contents)
}

// The most bytes that a buffer ever has. The numbers are written out, and not taken from the code
// that they bound, so that a change there can't loosen the claim unnoticed.
spec fn max_buffer_size(sizes: Sizes, block_size: BlockSize) -> Int {
  settings = 3 << 19  // They take up to 1 MiB, and their terminators half as much again.
  delimiter_line = 32
  header = 1 << 20
  label = if sizes.has_labels { 102 } else { 0 }  // That's 42 of words, and three 20-digit numbers.
  ending = 30  // That's a 16-byte terminator, a line feed and "\nDELIMITER ;\n".

  // That's a byte to scan, and the 32 that the lexer needs in view. A limit looks an ending
  // further.
  lookahead = 33 + if sizes.limit is none { 0 } else { ending }
  label + settings + delimiter_line + header + block_size + lookahead + ending
}

// The dump is read and scanned in the buffer that's then sent. `spare` returns one to use again.
pub fn read<E>(
  edit dump: Dump,
  sizes: Sizes,
  block_size: BlockSize,
  spare: fn() -> Buffer fails E,
  send: fn(take Block) fails E,
) -> Sent {
  proved require dump.position() == 0

  // As long as nothing changes the dump meanwhile, the blocks add up to the plain splitter's parts.
  claim every contents: List<u8> {
    if is_source(old dump, contents) {
      expected = plain.part_texts(contents, sizes)
      if succeeds {
        result.is_all and expected == result.parts
      } else if fails Flaw(_) {
        expected is none
      }
    }
  }

  // A file's last block is only sent if, after its last read, it has the size and the time that it
  // was opened with.
  claim before Dump.read_onto(_, _, _) { io.File.stat never called }
  claim before Sent.send(_, block, _) {
    if block.next is :nothing and (old dump).opened() is some(opened) {
      any io.File.stat(file) returned now {
        file.name == (old dump).name()
          and now.size == opened.size
          and now.modified == opened.modified
      }
    }
  }

  // No buffer grows with a row, a comment or a transaction. Beyond a block and the lookahead, it
  // only has what a cut adds, which is the settings, a header and any label.
  spec max_size = max_buffer_size(sizes, block_size)
  claim before Dump.read_onto(_, filled, count) { filled.size + count <= max_size }
  claim before Sent.send(_, block, _) { block.buffer.size <= max_size }

  read_size = max(min(sizes.target, sizes.limit else Size.largest()), small_read_size)
  min_piece_size = sizes.min_piece_size()
  var buffer = empty(spare), start = Buffer.new(0)
  var is_last = not dump.read_onto(edit start, splitter.byte_order_mark.size)
  var (scanner, first_opening) = splitter.begin(sizes, start.bytes())
  buffer.extend(first_opening)
  var scanned: Size = buffer.size
  buffer.extend(start.bytes()[scanner.piece_start..])
  var sent = Sent {}
  proof reading_begins(scanner, first_opening)
  loop {
    invariant dump.name() == (old dump).name() and dump.opened() == (old dump).opened()
    invariant scanner.sizes == sizes and not sent.is_all
    invariant scanned < block_size or scanned <= sizes.max_opening_size()
    invariant buffer.size <= min(scanned, sizes.max_opening_size()) + block_size + min_piece_size
    invariant sizes.limit is none
      or scanner.piece_start - scanner.latest_place() <= sent.unsure + scanned
    invariant scanned <= buffer.size
      and dump.position() == scanner.piece_start + buffer.size - scanned
    invariant every contents: List<u8> {
      if is_source(old dump, contents) {
        dump.spans(contents) and scanner.is_given(contents, buffer.bytes()[scanned..], is_last)
      }
    }

    invariant every contents: List<u8> {
      if is_source(old dump, contents) {
        matches_plain(scanner, contents, sent.parts, sent.unfinished + buffer.bytes()[..scanned])
      }
    }

    if not is_last and buffer.size - scanned < min_piece_size {
      goal = min(scanned + read_size, (scanned + 1).round_up(block_size))
      is_last = not dump.read_onto(edit buffer, goal + min_piece_size - buffer.size)
    }

    spec (before, done) = (scanner, sent.parts)
    spec (part, piece) = (sent.unfinished + buffer.bytes()[..scanned], buffer.bytes()[scanned..])
    prove every contents: List<u8> {
      if is_source(old dump, contents) {
        scanner.is_given(contents, piece, is_last) and matches_plain(scanner, contents, done, part)
      }
    }

    match scanner.scan(buffer.bytes()[scanned..], is_last) {
      :more(size) => {
        proof part_goes_on(before, scanner, done, part, piece, size)
        scanned += size
        if scanned < block_size { continue }
        whole = scanned.round_down(block_size)
        full = take_front(edit buffer, whole, [], spare)
        scanned -= whole
        unsure = max(scanner.unsure() - scanned, 0)
        sent.send(Block { buffer: full, next: :same_part, unsure }, send)
      }
      :cut(cut) => {
        spec (ended, begun) = (part_before(cut, part, piece), part_after(cut, part, piece))
        proof part_is_cut(before, scanner, done, part, piece, cut)
        sent.send(take_last_block(edit buffer, edit scanned, cut, spare), send)
        prove sent.parts == done + [ended]
        prove sent.unfinished + buffer.bytes()[..scanned] == begun
      }
      :finished => {
        proof last_part_ends(before, done, part, piece)

        // The folder appears once the last block is written, so this has to come first.
        dump.check_unchanged()
        sent.send(Block { buffer, next: :nothing }, send)
        return sent
      }
    }
  }
}

// Takes a part's last block from `buffer`, in which the piece that was cut begins at `scanned`.
// Leaves `scanned` where the next piece begins.
inline fn take_last_block<E>(
  edit buffer: Buffer,
  edit scanned: Size,
  take cut: Cut,
  spare: fn() -> Buffer fails E,
) -> Block {
  end = scanned + cut.scanned
  if cut.is_earlier() {
    // What moves may have been sent already, so the writer has to put the seam in.
    last = take_front(edit buffer, end, [], spare)
    scanned = 0
    return Block { buffer: last, next: :new_part, unsure: cut.unsure, seam: take cut.seam }
  }

  // Putting the seam in the buffers saves two writes, and keeps the next part's writes aligned.
  var last = take_front(edit buffer, end, cut.seam.opening, spare)
  last.truncate(end - cut.unsure)
  last.extend(cut.seam.ending)
  scanned = cut.seam.opening.size
  Block { buffer: last, next: :new_part }
}

// Returns the first `size` bytes of `buffer`, and leaves `replacement` where they were. Only what
// comes after them is copied.
inline fn take_front<E>(
  edit buffer: Buffer,
  size: Size,
  replacement: [u8],
  spare: fn() -> Buffer fails E,
) -> Buffer {
  var rest = empty(spare)
  rest.extend(replacement)
  rest.extend(buffer.bytes()[size..])
  buffer.truncate(size)
  replace(edit buffer, rest)
}

inline fn empty<E>(spare: fn() -> Buffer fails E) -> Buffer {
  var buffer = spare()
  buffer.truncate(0)
  buffer
}
