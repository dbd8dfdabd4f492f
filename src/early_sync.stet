// Has the disk take the parts while later ones are still being written. The folder is synced once
// it's whole in any case, but by then there's little left to wait for.
import error
import file_details
import io
import queue
import system
import tasks
import unix { FileInfo }

// Given this many files, `sync_all` syncs the whole disk, so more names would add nothing.
const max_names = 33

// Runs `write`, which fills the unfinished tree that will become `folder`, and reports each write
// by the file's name and the number of bytes. A sync is started for every `step` bytes.
pub fn during<E>(folder: Path, step: Size, write: fn(fn(Str, Size)) fails E | error.Error) {
  var names = List<Text>(), unsynced: Size = 0
  _ = queue.Queue<List<Text>>.new(1).with_handle(
    batches => tasks.all(
      () => {
        write((name, size) => {
          if names.size < max_names and names.last() != name { names.push(name) }
          unsynced += size
          if unsynced >= step and queue.try_put(batches, names) { (names, unsynced) = ([], 0) }
          _ = tasks.yield_now()
        })

        _ = queue.drain(batches)
        queue.close(batches)
      },
      () => {
        while queue.pop(batches) is :ok(batch) { sync(folder, batch) }
      },
    )
  )
}

fn sync(folder: Path, names: [Text]) {
  // If the tree can't be found, the last sync just has more to do.
  tree = (unfinished_tree(folder) catch _ { none }) else return

  // But the system reports a lost write only once, so the last sync might not hear of this one.
  tree.sync_all(names) catch e { fail e.error() }
}

// `file_trees` builds it in the only subfolder of a hidden folder beside `folder`.
pub fn unfinished_tree(folder: Path) -> io.Folder? {
  name = try folder.name()
  :ok(handle) = FileInfo.open_parent(folder, :manage) else return none
  parent = file_details.folder_of(io.File.of(handle, folder.display()))
  hidden = parent.subfolder(".partial-tree-of-{system.decode_file_name(name.bytes)}")
  entries = hidden.list()
  hidden.subfolder((try entries.first_where(entry => entry.stat.kind is :folder)).name)
}
