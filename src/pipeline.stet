// One thread reads and scans the dump while another writes the parts. A few buffers go round
// between them, so the reader can't get far ahead.
import cores
import error
import io
import queue
import tasks
import ./blocks { Block, BlockSize }
import ./buffers { Buffer }
import ./dumps
import ./flaws { Flaw }
import ./parts { Summary }
import ./plain
import ./splitter { Sizes }

// These only affect the speed, and tests make them small.
pub data Tuning {
  // The system takes writes fastest if they're this large, and start at a multiple of it.
  block_size: BlockSize = 256 << 10,
  sync_step: Size = 64 << 20,
  max_backlog_memory: Size = 2 << 20,  // Beyond this, bytes that may move wait on the disk.
}

// One is being filled, one is being written, and one lets each side go on without waiting.
const buffer_count = 3

// A buffer also has room for what's read past its block, and for a part's ending.
const spare_room = 1024

// The reader's failures are messages too, so that they come after the blocks before them.
type Message = opened(is_private: Bool) | block(Block) | refused(Flaw) | unreadable(io.Error)

data Canceled {}

locked port Messages = queue.Queue<Message> { handle }
locked port Spares = queue.Queue<Buffer> { handle }
locked port Readers = cores.Crew<Sizes>

// Splits the dump, or standard input if there's no path, into a new folder.
pub fn split(path: Path?, folder: Path, sizes: Sizes, tuning: Tuning) -> Summary {
  with Messages = queue.Queue<Message>.new(buffer_count),
      Spares = queue.Queue<Buffer>.new(buffer_count),
      Readers = cores.Crew<Sizes>.new(1) {
    cores.with_threads(
      Readers,
      () => {
        // If there's no thread to be had, the two take turns on this one.
        has_thread = cores.count() > 1 and Readers.start(sizes)
        (summary, _) = tasks.all(
          () => write(folder, sizes.limit, tuning),
          () => {
            if not has_thread { read(path, sizes, tuning.block_size) }
          },
        )

        summary
      },
      job => read(path, job, tuning.block_size),
    )
  }
}

// The folder is only begun once the dump is open, and the dump is only read once the folder is
// begun.
fn write(folder: Path, limit: Size?, tuning: Tuning) -> Summary {
  :opened(is_private) = receive() else panic("the dump is opened first")
  options = parts.Options {
    is_private,
    limit,
    sync_step: tuning.sync_step,
    max_backlog_memory: tuning.max_backlog_memory,
  }

  parts.write_all(folder, options, () => hand_out_buffers(tuning.block_size), copy_part)
}

// The reader waits for these before it reads anything.
fn hand_out_buffers(block_size: BlockSize) {
  for _ in 0..buffer_count { _ = queue.put(spares, Buffer.new(block_size + spare_room)) }
}

// Passes each block of the next part to `write_block`.
fn copy_part(write_block: fn(Block) fails error.Error) {
  loop {
    :block(block) = receive() else panic("the dump is only opened once")
    write_block(block)
    _ = queue.put(spares, take block.buffer)
    if block.next is not :same_part { return }
  }
}

// Returns the reader's next message, unless it's a failure.
fn receive() -> Message {
  :ok(message) = queue.pop(messages) else fail error.other("it was canceled")
  match message {
    :opened(_) | :block(_) => message
    :refused(flaw) => fail flaw
    :unreadable(failure) => fail failure
  }
}

fn read(path: Path?, sizes: Sizes, block_size: BlockSize) {
  send_blocks(path, sizes, block_size) catch e {
    match e {
      Flaw(flaw) => send(:refused(flaw))
      io.Error(failure) => send(:unreadable(failure))
      Canceled(_) => {}
    }
  }
}

fn send_blocks(path: Path?, sizes: Sizes, block_size: BlockSize) {
  // It opens the dump once and goes through it once, from its start to its end.
  claim dumps.open.calls.size <= 1 and blocks.read.calls.size <= 1
  claim if succeeds {
    any dumps.open(_, _) returned opened {
      any blocks.read returned sent {
        every contents: List<u8> {
          if io.holds(opened.name(), contents) { plain.part_texts(contents, sizes) == sent.parts }
        }
      }
    }
  }

  // There's a message for each block that's recorded as sent, after the one for opening the dump.
  claim if succeeds { send.calls.size == blocks.Sent.send.calls.size + 1 }

  var dump = dumps.open(path, large_size: block_size)
  send(:opened(dump.is_private()))
  {
    _ = blocks.read(edit dump, sizes, block_size, take_spare, (take block) => send(:block(block)))
  } catch e {
    // If the dump has changed, that may be why it seems damaged or cut short.
    dump.check_unchanged()
    fail e
  }
}

// The reader is only canceled once the writer has failed, and then nobody needs the message.
fn send(take message: Message) { _ = queue.put(messages, message) }

fn take_spare() -> Buffer {
  :ok(buffer) = queue.pop(spares) else fail Canceled {}
  buffer
}

fn messages(take request: queue.Request<Message>) -> queue.Response<Message> {
  Messages.handle(request)
}

fn spares(take request: queue.Request<Buffer>) -> queue.Response<Buffer> { Spares.handle(request) }
