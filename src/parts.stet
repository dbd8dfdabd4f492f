// Writes a new folder of numbered parts.
import error
import file_details
import io
import system
import ./backlog { Backlog }
import ./blocks { Block, Next }
import ./early_sync
import ./unfinished

pub data Summary { count: Size, largest_name: Text, largest_size: Size }

// The folder appears with all of its parts or not at all, so a dump that turns out to be damaged
// leaves nothing that could be loaded by mistake. An empty folder may be there already.
// `copy_part` passes on the next part's blocks, and returns what comes after it.
pub fn write_all<E>(
  folder: Path,
  is_private: Bool,
  limit: Size?,
  sync_step: Size,
  max_held_size: Size,
  copy_part: fn(fn(Block) fails error.Error) -> Next fails E | error.Error,
) -> Summary {
  options = system.TreeOptions {
    max_total_bytes: Size.largest(),
    max_entries: Size.largest(),
    mode: if is_private { 0o600 } else { 0o666 },
    allow_empty_target: true,
  }

  var sizes = List<Size>()

  // allow(unused-provider): It only watches the library's own calls.
  unfinished.save(folder, options, (edit writer, tree) => {
    early_sync.during(tree, sync_step, wrote => {
      var next: Next = :new_part, opening = List<u8>()
      var backlog = Backlog.new(limit else Size.largest(), max_held_size)
      while next is :new_part {
        name = part_name(sizes.size + 1)
        var size: Size = 0
        writer.add_file(name, fill: add => {
          add(opening)
          size += opening.size
          next = copy_part(block => {
            earlier_size = size
            backlog.pass_on(
              block.buffer.bytes(),
              block.unsure,
              () => new_scratch(tree),
              bytes => {
                add(bytes)
                size += bytes.size
              },
            )

            if block.next is not :same_part {
              add(block.seam.ending)
              size += block.seam.ending.size
              backlog.skip(block.seam.gap)
              opening = block.seam.opening
            }

            wrote(name, size - earlier_size)
          })
        })

        if limit is some(most) and size > most { panic("a part is over the limit") }
        sizes.push(size)
      }
    })

    if is_private {
      keep_mode(folder, tree) catch e { fail e.error() }
    }

    // The wait for the disk comes first, so that the folder appears soon after the check.
    tree.sync_tree() catch e { early_sync.fail_unless_gone(e) }
    check_parts(tree, sizes)
  })

  largest = sizes.find_max_by(size => size) else panic("there's always a part")
  Summary { count: sizes.size, largest_name: part_name(largest + 1), largest_size: sizes[largest] }
}

// Gives the tree the mode of any empty folder that it replaces, which the umask would narrow. Its
// owner needs every right, to move it into place.
fn keep_mode(folder: Path, tree: io.Folder) {
  if file_details.metadata(folder, follow: false) is some(empty) {
    file_details.set_metadata(tree, mode: empty.mode | 0o700)
  }
}

// Fails at the first part that another program has taken away, or changed the size of.
fn check_parts(tree: io.Folder, sizes: [Size]) {
  for i, size in sizes {
    name = part_name(i + 1)
    found = tree.stat(name) catch e { fail e.error() }
    if not (found is some(stat) and stat.kind is :file and stat.size == size) {
      fail error.other("{system.unquoted_line(name)} has been removed or changed")
    }
  }
}

// The file loses its name at once. Until then it's in the unfinished tree, so that a run that's
// killed leaves nothing anywhere else.
fn new_scratch(tree: io.Folder) -> io.File {
  {
    file = tree.create_new("scratch", replacing: none, mode: 0o600)
    tree.remove("scratch", durable: false)
    file
  } catch e {
    fail error.other("there's no place for a scratch file: {e}")
  }
}

// The names sort in the order of loading. For that, each digit after the sixth brings an x.
fn part_name(number: Size) -> Text {
  digits = number.zero_pad(6)
  "part-{"x".repeat(digits.size - 6)}{digits}.sql"
}

test part_name {
  1          => "part-000001.sql"
  999_999    => "part-999999.sql"
  1_000_000  => "part-x1000000.sql"
  10_000_000 => "part-xx10000000.sql"
}

test "names sort in the order of their numbers" (a: u32, b: u32) {
  expect (part_name(a) < part_name(b)) == (a < b)
}
