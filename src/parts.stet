// Writes a new folder of numbered parts.
import error
import file_details
import file_trees { TreeWriter }
import io
import system
import ./backlog { Backlog }
import ./blocks { Block }
import ./early_sync
import ./joiner { Joiner }
import ./unfinished

pub data Options { is_private: Bool, limit: Size?, sync_step: Size, max_backlog_memory: Size }

pub data Summary { count: Size, largest_name: Text, largest_size: Size }

// The folder appears with all of its parts or not at all, so a dump that turns out to be damaged
// leaves nothing that could be loaded by mistake. An empty folder may be there already.
// `on_begun` is called once the folder is begun, and `copy_part` passes on the next part's blocks.
pub fn write_all<E>(
  folder: Path,
  options: Options,
  on_begun: fn(),
  copy_part: fn(fn(Block) fails error.Error) fails E | error.Error,
) -> Summary {
  var sizes = List<Size>()

  // allow(unused-provider): The `Fs` that `unfinished.save` provides is only for the library's own
  // calls, so this closure doesn't need it.
  unfinished.save(folder, tree_options(options.is_private), (edit writer, tree) => {
    on_begun()
    sizes = write_parts(edit writer, tree, options, copy_part)
    finish(folder, tree, options, sizes)
  })

  largest = sizes.find_max_by(size => size) else panic("there's always a part")
  Summary { count: sizes.size, largest_name: part_name(largest + 1), largest_size: sizes[largest] }
}

fn tree_options(is_private: Bool) -> system.TreeOptions {
  system.TreeOptions {
    max_total_bytes: Size.largest(),
    max_entries: Size.largest(),
    mode: if is_private { 0o600 } else { 0o666 },
    allow_empty_target: true,
  }
}

// Returns the size of each part.
fn write_parts<E>(
  edit writer: TreeWriter,
  tree: io.Folder,
  options: Options,
  copy_part: fn(fn(Block) fails error.Error) fails E | error.Error,
) -> List<Size> {
  backlog = Backlog.new(options.limit else Size.largest(), options.max_backlog_memory)
  var joiner = Joiner.new(tree, backlog), sizes = List<Size>()
  early_sync.during(tree, options.sync_step, wrote => {
    while not joiner.is_finished {
      name = part_name(sizes.size + 1)
      sizes.push(write_part(edit writer, name, edit joiner, copy_part, wrote))
    }
  })

  sizes
}

// Returns the part's size, and reports each block's share of it to `wrote`.
fn write_part<E>(
  edit writer: TreeWriter,
  name: Str,
  edit joiner: Joiner,
  copy_part: fn(fn(Block) fails error.Error) fails E | error.Error,
  wrote: fn(Str, Size),
) -> Size {
  var size: Size = 0
  writer.add_file(name, fill: add => copy_part(block => {
    added = joiner.join(block, add)
    size += added
    wrote(name, added)
  }))

  size
}

// Does what's left before the tree takes the folder's place.
fn finish(folder: Path, tree: io.Folder, options: Options, sizes: [Size]) {
  if options.limit is some(limit) and sizes.any(size => size > limit) {
    panic("a part is over the limit")
  }

  if options.is_private {
    keep_mode(folder, tree) catch e { fail e.error() }
  }

  // The wait for the disk comes first, so that the folder appears soon after the check.
  tree.sync_tree() catch e { early_sync.fail_unless_gone(e) }
  check_parts(tree, sizes)
}

// Gives the tree the mode of any empty folder that it replaces, which the umask would narrow. Its
// owner needs every right, to move it into place.
fn keep_mode(folder: Path, tree: io.Folder) {
  if file_details.metadata(folder, follow: false) is some(empty) {
    file_details.set_metadata(tree, mode: empty.mode | 0o700)
  }
}

// Fails at the first part that another program has taken away, or changed the size of.
fn check_parts(tree: io.Folder, sizes: [Size]) {
  for i, size in sizes {
    name = part_name(i + 1)
    found = tree.stat(name) catch e { fail e.error() }
    if not (found is some(stat) and stat.kind is :file and stat.size == size) {
      fail error.other("{system.unquoted_line(name)} has been removed or changed")
    }
  }
}

// The names sort in the order of loading. For that, each digit after the sixth brings an x.
fn part_name(number: Size) -> Text {
  digits = number.zero_pad(6)
  "part-{"x".repeat(digits.size - 6)}{digits}.sql"
}

test part_name {
  1          => "part-000001.sql"
  999_999    => "part-999999.sql"
  1_000_000  => "part-x1000000.sql"
  10_000_000 => "part-xx10000000.sql"
}

test "names sort in the order of their numbers" (a: u32, b: u32) {
  expect (part_name(a) < part_name(b)) == (a < b)
}
