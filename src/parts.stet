// Copies a dump into a new folder of numbered parts.
import error
import file_trees
import io
import system
import ./early_sync
import ./splitter { Splitter, Target }

// These only affect the speed, and tests make them small.
pub data Tuning {
  // The system takes writes fastest if they're this large, and start at a multiple of it.
  block_size: BlockSize = 256 << 10,
  sync_step: Size = 64 << 20,
}

pub type BlockSize = Size where it >= splitter.min_piece_size

pub data Summary { count: Size = 0, largest_name: Text = "", largest_size: Size = 0 }

// The folder appears with all of its parts or not at all, so a dump that turns out to be damaged
// leaves nothing that could be loaded by mistake. An empty folder may be there already.
pub fn write_all(edit dump: io.Reader, folder: Path, target: Target, tuning: Tuning) -> Summary {
  options = system.TreeOptions {
    max_total_bytes: Size.largest(),
    max_entries: Size.largest(),
    mode: 0o666,
    allow_empty_target: true,
  }

  var scanner = Splitter.new(target), summary = Summary {}
  file_trees.save_tree_with(
    folder,
    options,
    (edit tree) => early_sync.during(folder, tuning.sync_step, wrote => {
      var next_opening: List<u8>? = []
      while next_opening.take() is some(opening) {
        name = part_name(summary.count + 1)
        var size: Size = 0
        tree.add_file(name, fill: add => {
          next_opening = copy_part(opening, edit dump, edit scanner, tuning.block_size, bytes => {
            add(bytes)
            wrote(name, bytes.size)
            size += bytes.size
          })
        })

        summary.record(name, size)
      }
    }),
  )

  summary
}

// Returns the opening of the next part, or none if this one is the last.
fn copy_part(
  opening: [u8],
  edit dump: io.Reader,
  edit scanner: Splitter,
  block_size: BlockSize,
  add: fn([u8]) fails error.Error,
) -> List<u8>? {
  add(opening)

  // The splitter reads a little past each block, and those bytes begin the next one.
  var room = block_size - opening.size % block_size, scanned: Size = 0
  loop {
    wanted = room + splitter.min_piece_size
    is_last = dump.fill(wanted) < wanted
    unwritten = dump.buffered().first_items(wanted)
    match scanner.scan(unwritten[scanned..], is_last) {
      :more(size) => {
        add(unwritten[..room])
        dump.skip(room)
        (room, scanned) = (block_size, scanned + size - room)
      }
      :cut(cut) => {
        add(unwritten[..scanned + cut.at])
        add(cut.ending)
        dump.skip(scanned + cut.resume_at)
        return cut.opening
      }
      :finished => {
        add(unwritten)
        return none
      }
    }
  }
}

fn Summary.record(edit self, name: Str, size: Size) {
  @count += 1
  if @count == 1 or size > @largest_size { (@largest_name, @largest_size) = (name, size) }
}

// The names sort in the order of loading. For that, each digit after the sixth brings an x.
fn part_name(number: Size) -> Text {
  digits = number.zero_pad(6)
  "part-{"x".repeat(digits.size - 6)}{digits}.sql"
}

test part_name {
  1          => "part-000001.sql"
  999_999    => "part-999999.sql"
  1_000_000  => "part-x1000000.sql"
  10_000_000 => "part-xx10000000.sql"
}

test "names sort in the order of their numbers" (a: u32, b: u32) {
  expect (part_name(a) < part_name(b)) == (a < b)
}
