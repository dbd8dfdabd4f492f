import io
import random
import system { FakeDisk }
import ./flaws { Flaw }
import ./samples
import ./splitter { PartSize }

with Fs, Disk, FileInfo, FileControl = FakeDisk.new()

type Answer = parts(List<List<u8>>) | refused(Flaw)

// What the real splitter gives when it has the whole dump in view.
fn answer_without_blocks(dump: [u8], target: PartSize) -> Answer {
  var (scanner, opening) = splitter.begin(Sizes { target }, dump)
  var parts = List<List<u8>>()
  var rest = dump[scanner.piece_start..]
  while (scanner.scan(rest, true) catch flaw { return :refused(flaw) }) is :cut(cut) {
    parts.push(concat([opening, rest[..cut.scanned - cut.unsure], cut.seam.ending]))
    (opening, rest) = (cut.seam.opening, rest[cut.scanned..])
  }

  parts.push(concat([opening, rest]))
  :parts(parts)
}

// A spare buffer still has the block that was last written from it.
fn used_buffer() -> Buffer {
  var buffer = Buffer.new(0)
  buffer.extend("stale;")
  buffer
}

fn answer(take dump: Dump, target: PartSize, block_size: BlockSize) -> Answer {
  var source = dump, parts = List<List<u8>>(), part = List<u8>()
  _ = read(edit source, Sizes { target }, block_size, used_buffer, (take block) => {
    part.extend(block.buffer.bytes())
    if block.next is :same_part {
      expect part.size % block_size == 0
    } else {
      parts.push(replace(edit part, []))
    }
  }) catch Flaw(flaw) {
    return :refused(flaw)
  }

  :parts(parts)
}

test "the blocks add up to the parts, from a stream or a file" (seed: u32) {
  var rng = random.new(seed)
  whole = samples.valid_dump(edit rng)
  for dump in [copy whole.bytes, samples.damaged(edit rng, whole)] {
    Fs.files["dump"] = dump
    target = 1 + rng.below(400)
    for large_size in [0, dump.size] {
      expect answer(dumps.open("dump", large_size), target, 1 + rng.below(200))
        == answer_without_blocks(dump, target)
    }
  }
}

test "a byte order mark, or the start of one, can be all of a dump or span blocks" {
  dump = concat([splitter.byte_order_mark[..each(0..=3)], each("", "a;b;")])
  Fs.files["dump"] = dump
  target = each(1, 4)
  expect answer(dumps.open("dump", each(0, dump.size)), target, each(1, 2, 99))
    == answer_without_blocks(dump, target)
}

test "a part can be larger than a read, which is smaller than a block" {
  dump = "use d;" + "insert t values {"('some text'),".repeat(3000)}(1);".repeat(2)
  Fs.files["dump"] = copy dump.bytes
  target = each(1000, small_read_size + 1, 70_000)
  expect answer(dumps.open("dump", each(0, dump.size)), target, 50_000)
    == answer_without_blocks(dump, target)
}

test "a file that gets longer isn't taken for a whole one" {
  Fs.files["dump"] = copy "a;b;".bytes
  dump = dumps.open("dump", each(0, 4))
  io.open_to_write("dump").add("c")
  expect answer(dump, 9, 2) fails io.Error { reason: :changed, .. }
}

test "a file that gets shorter isn't taken for a whole one" {
  Fs.files["dump"] = copy "a;b;".bytes
  dump = dumps.open("dump", each(0, 4))
  io.open_to_write("dump").resize(2)
  expect answer(dump, 9, 2) fails io.Error { reason: :busy, .. }
}

test "a block stays small, however large a row, a comment or a transaction is" {
  (start, middle, end) = each(
    ("insert t values (1),('", "some text ", "'),(2);"),
    ("insert t values (0", ",(1, 2, 3)", ");"),
    ("insert t values (0)", ",(1, 2, 3)", ";"),
    ("a; /*", "some text ", "*/ b;"),
    ("a; --", "some text ", "\nb;"),
    ("a; ", "long_word_", ";"),
    ("a;", "          ", "b;"),
    ("begin;", "insert t values (1);", "commit; a;"),
    ("begin ", "drop t; ", "end; a;"),
  )

  Fs.files["dump"] = concat(["use d;", start, middle.repeat(300), end])
  var dump = dumps.open("dump", each(0, Size.largest())), total = 0
  _ = read(
    edit dump,
    Sizes { target: each(1, 1000, Size.largest()) },
    100,
    () => Buffer.new(0),
    (take block) => {
      // Beyond its 100 bytes, it may have what the lexer looked ahead at, and what a cut adds.
      expect block.buffer.size <= 100 + 33 + "use d;\ninsert t values;\n".size
      total += block.buffer.size
    },
  )

  expect total >= Fs.files["dump"].size
}
