// Reads a dump, and turns it into the blocks that its parts are written in.
part proofs/blocks

import io
import ./buffers { Buffer }
import ./dumps { Dump }
import ./flaws { Flaw }
import ./lexer
import ./plain
import ./splitter { Seam, Sizes, Splitter }

pub type BlockSize = Size where it >= 1

// What comes after a block.
pub type Next = same_part | new_part | nothing

// Each block of a part but its last has a multiple of the block size.
//
// The last `unsure` bytes so far, which may begin in earlier blocks, have to be held back. If the
// part ends here they move to the next one, and the seam goes before them.
pub data Block { buffer: Buffer, next: Next, unsure: Size = 0, seam: Seam = Seam {} }

// A record of the blocks that have been sent, which only claims read. It takes no memory.
pub type Sent {
  pub readonly parts: ProofOnly<List<List<u8>>> = proof_only([]),
  unfinished: ProofOnly<List<u8>> = proof_only([]),
  unsure: ProofOnly<Size> = proof_only(0),
  pub readonly is_all: ProofOnly<Bool> = proof_only(false),
}
  claim @unsure <= @unfinished.size

// Every block has to be sent through here, or the claims won't see it.
inline fn Sent.send<E>(edit self, take block: Block, send: fn(take Block) fails E) {
  proved require not @is_all

  // No byte is taken back once it has been sent as sure.
  proved require block.seam.gap <= block.unsure <= @unsure + block.buffer.size

  spec bytes = @unfinished + block.buffer.bytes()
  spec end = bytes.size - block.unsure
  spec (part, moved) = (bytes[..end] + block.seam.ending, bytes[end + block.seam.gap..])
  @parts = proof_only(if block.next is :same_part { @parts } else { @parts + [part] })
  @unfinished =
    proof_only(if block.next is :same_part { bytes } else { block.seam.opening + moved })
  @unsure = proof_only(block.unsure - block.seam.gap)
  @is_all = proof_only(block.next is :nothing)
  send(block)
}

// What was read past a cut has to be moved, so reads are no larger than a part, or than this.
const small_read_size = 16 << 10

// Whether these are the dump's contents, and every read so far has agreed with them.
pub spec fn is_source(dump: Dump, contents: [u8]) -> Bool {
  io.holds(dump.name(), contents) and dump.spans(contents)
}

// The dump is read and scanned in the buffer that's then sent. `spare` returns one to use again.
pub fn read<E>(
  edit dump: Dump,
  sizes: Sizes,
  block_size: BlockSize,
  spare: fn() -> Buffer fails E,
  send: fn(take Block) fails E,
) -> Sent {
  proved require dump.position() == 0

  // As long as nothing changes the dump meanwhile, the blocks add up to the plain splitter's parts.
  claim every contents: List<u8> {
    if is_source(old dump, contents) {
      expected = plain.part_texts(contents, sizes)
      if succeeds {
        result.is_all and expected == result.parts
      } else if fails Flaw(_) {
        expected is none
      }
    }
  }

  // A file's last block is only sent if, after its last read, it has the size and the time that it
  // was opened with.
  claim before Dump.read_onto(_, _, _) { io.File.stat never called }
  claim before Sent.send(_, block, _) {
    if block.next is :nothing and (old dump).opened() is some(opened) {
      any io.File.stat(file) returned now {
        file.name == (old dump).name()
          and now.size == opened.size
          and now.modified == opened.modified
      }
    }
  }

  // No buffer grows with a row, a comment or a transaction. Beyond a block and the lookahead, it
  // only has what a cut adds, which is the settings, a header and any label.
  spec label_size = if sizes.has_labels { 102 } else { 0 }
  spec limit = block_size + (5 << 19) + 100 + label_size + if sizes.limit is none { 0 } else { 30 }
  claim before Dump.read_onto(_, filled, count) { filled.size + count <= limit }
  claim before Sent.send(_, block, _) { block.buffer.size <= limit }

  read_size = max(min(sizes.target, sizes.limit else Size.largest()), small_read_size)
  min_piece_size = sizes.min_piece_size()
  var buffer = empty(spare), start = Buffer.new(0)
  var is_last = not dump.read_onto(edit start, splitter.byte_order_mark.size)
  var (scanner, first_opening) = splitter.begin(sizes, start.bytes())
  buffer.extend(first_opening)
  var scanned: Size = buffer.size
  buffer.extend(start.bytes()[scanner.piece_start..])
  var sent = Sent {}
  spec var opening: List<u8> = first_opening
  spec var from: Int = scanner.piece_start
  prove every contents: List<u8> {
    if is_source(old dump, contents) {
      start.bytes() == contents.first_items(splitter.byte_order_mark.size)
        and finds_the_rest(scanner, contents, [], opening, from)
    }
  }

  loop {
    invariant dump.name() == (old dump).name() and dump.opened() == (old dump).opened()
    invariant scanner.sizes == sizes and not sent.is_all
    invariant opening.size <= sizes.max_opening_size()
      and (scanned < block_size or scanned == opening.size)
    invariant buffer.size <= min(scanned, opening.size) + block_size + min_piece_size
    invariant sizes.limit is none
      or scanner.piece_start - scanner.latest_place() <= sent.unsure + scanned
    invariant scanned <= buffer.size
      and dump.position() == scanner.piece_start + buffer.size - scanned
    invariant every contents: List<u8> {
      if is_source(old dump, contents) {
        dump.spans(contents) and scanner.is_given(contents, buffer.bytes()[scanned..], is_last)
      }
    }

    invariant every contents: List<u8> {
      if is_source(old dump, contents) {
        has_its_bytes(scanner, contents, opening, from, sent.unfinished + buffer.bytes()[..scanned])
      }
    }

    invariant every contents: List<u8> {
      if is_source(old dump, contents) {
        finds_the_rest(scanner, contents, sent.parts, opening, from)
      }
    }

    if not is_last and buffer.size - scanned < min_piece_size {
      goal = min(scanned + read_size, (scanned + 1).round_up(block_size))
      is_last = not dump.read_onto(edit buffer, goal + min_piece_size - buffer.size)
    }

    spec (before, done) = (scanner, sent.parts)
    spec (part, piece) = (sent.unfinished + buffer.bytes()[..scanned], buffer.bytes()[scanned..])
    prove every contents: List<u8> {
      if is_source(old dump, contents) {
        scanner.is_given(contents, buffer.bytes()[scanned..], is_last)
          and has_its_bytes(
            scanner,
            contents,
            opening,
            from,
            sent.unfinished + buffer.bytes()[..scanned],
          )
          and finds_the_rest(scanner, contents, done, opening, from)
          and (not splitter.is_refused(contents, sizes, scanner.part_end(contents))
            or plain.part_texts(contents, sizes) is none)
      }
    } by {
      part_goes_on(before, scanner, contents, done, opening, from)
    }

    match scanner.scan(buffer.bytes()[scanned..], is_last) {
      :more(size) => {
        prove every contents: List<u8> {
          if is_source(old dump, contents) {
            finds_the_rest(scanner, contents, done, opening, from)
          }
        }

        scanned += size
        if scanned < block_size { continue }
        whole = scanned.round_down(block_size)
        var next = empty(spare)
        next.extend(buffer.bytes()[whole..])
        buffer.truncate(whole)
        scanned -= whole
        unsure = max(scanner.unsure() - scanned, 0)
        sent.send(Block { buffer: replace(edit buffer, next), next: :same_part, unsure }, send)
      }
      :cut(cut) => {
        prove every contents: List<u8> {
          if is_source(old dump, contents) {
            finds_the_rest(
              scanner,
              contents,
              done + [part + piece[..cut.at] + cut.ending],
              cut.opening,
              scanner.part_start,
            )
          }
        } by {
          part_ends(before, scanner, contents, done, opening, from)
          part_grows(before, contents, opening, from, part, piece, cut.at)
        }

        var next = empty(spare)
        next.extend(cut.opening)
        next.extend(buffer.bytes()[scanned + cut.resume_at..])
        buffer.truncate(scanned + cut.at)
        buffer.extend(cut.ending)
        sent.send(Block { buffer: replace(edit buffer, next), next: :new_part }, send)
        prove sent.parts == done + [part + piece[..cut.at] + cut.ending]
        prove buffer.bytes() == cut.opening + piece[cut.resume_at..]
        spec opening = cut.opening
        spec from = scanner.part_start
        scanned = cut.opening.size
      }
      :earlier_cut(cut) => {
        spec (bytes, seam) = (part + piece[..cut.scanned], cut.seam)
        spec end = bytes.size - cut.unsure
        prove every contents: List<u8> {
          if is_source(old dump, contents) {
            finds_the_rest(
              scanner,
              contents,
              done + [bytes[..end] + seam.ending],
              seam.opening,
              scanner.part_start,
            )
              and has_its_bytes(
                scanner,
                contents,
                seam.opening,
                scanner.part_start,
                seam.opening + bytes[end + seam.gap..],
              )
          }
        } by {
          part_ends(before, scanner, contents, done, opening, from)
          part_grows(before, contents, opening, from, part, piece, cut.scanned)
          part_is_divided(contents, opening, from, scanner.piece_start, cut.unsure, seam.gap)
        }

        var next = empty(spare)
        next.extend(buffer.bytes()[scanned + cut.scanned..])
        buffer.truncate(scanned + cut.scanned)
        spec opening = cut.seam.opening
        spec from = scanner.part_start
        full = replace(edit buffer, next)
        sent.send(Block { buffer: full, next: :new_part, unsure: cut.unsure, seam: cut.seam }, send)
        prove sent.parts == done + [bytes[..end] + seam.ending]
        prove sent.unfinished == seam.opening + bytes[end + seam.gap..]
        scanned = 0
      }
      :finished => {
        // The folder appears once the last block is written, so this has to come first.
        dump.check_unchanged()
        sent.send(Block { buffer, next: :nothing }, send)
        prove every contents: List<u8> {
          if is_source(old dump, contents) { plain.part_texts(contents, sizes) == sent.parts }
        } by {
          part_ends(before, scanner, contents, done, opening, from)
        }

        return sent
      }
    }
  }
}

inline fn empty<E>(spare: fn() -> Buffer fails E) -> Buffer {
  var buffer = spare()
  buffer.truncate(0)
  buffer
}
