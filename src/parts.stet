// Writes a new folder of numbered parts.
import error
import file_trees
import system
import ./blocks { Next }
import ./early_sync

pub data Summary { count: Size = 0, largest_name: Text = "", largest_size: Size = 0 }

// The folder appears with all of its parts or not at all, so a dump that turns out to be damaged
// leaves nothing that could be loaded by mistake. An empty folder may be there already.
// `copy_part` passes on the next part's bytes, and returns what comes after it.
pub fn write_all<E>(
  folder: Path,
  sync_step: Size,
  copy_part: fn(fn([u8]) fails error.Error) -> Next fails E | error.Error,
) -> Summary {
  options = system.TreeOptions {
    max_total_bytes: Size.largest(),
    max_entries: Size.largest(),
    mode: 0o666,
    allow_empty_target: true,
  }

  var summary = Summary {}
  file_trees.save_tree_with(
    folder,
    options,
    (edit tree) => early_sync.during(folder, sync_step, wrote => {
      var next: Next = :new_part
      while next is :new_part {
        name = part_name(summary.count + 1)
        var size: Size = 0
        tree.add_file(name, fill: add => {
          next = copy_part(bytes => {
            add(bytes)
            wrote(name, bytes.size)
            size += bytes.size
          })
        })

        summary.record(name, size)
      }
    }),
  )

  summary
}

fn Summary.record(edit self, name: Str, size: Size) {
  @count += 1
  if @count == 1 or size > @largest_size { (@largest_name, @largest_size) = (name, size) }
}

// The names sort in the order of loading. For that, each digit after the sixth brings an x.
fn part_name(number: Size) -> Text {
  digits = number.zero_pad(6)
  "part-{"x".repeat(digits.size - 6)}{digits}.sql"
}

test part_name {
  1          => "part-000001.sql"
  999_999    => "part-999999.sql"
  1_000_000  => "part-x1000000.sql"
  10_000_000 => "part-xx10000000.sql"
}

test "names sort in the order of their numbers" (a: u32, b: u32) {
  expect (part_name(a) < part_name(b)) == (a < b)
}
