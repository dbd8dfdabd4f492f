// Has the disk take the parts while later ones are still being written. The folder is synced once
// it's whole in any case, but by then there's little left to wait for.
import error
import io
import queue
import tasks

// Given this many files, `sync_all` syncs the whole disk, so more names would add nothing.
const max_names = 33

// Runs `write`, which fills the unfinished `tree`, and reports each write by the file's name and
// the number of bytes. A sync is started for every `step` bytes.
pub fn during<E>(tree: io.Folder, step: Size, write: fn(fn(Str, Size)) fails E | error.Error) {
  var names = List<Text>(), unsynced: Size = 0
  _ = queue.Queue<List<Text>>.new(1).with_handle(
    batches => tasks.all(
      () => {
        write((name, size) => {
          if names.size < max_names and names.last() != name { names.push(name) }
          unsynced += size
          if unsynced >= step and queue.try_put(batches, names) { (names, unsynced) = ([], 0) }
          _ = tasks.yield_now()
        })

        _ = queue.drain(batches)
        queue.close(batches)
      },
      () => {
        while queue.pop(batches) is :ok(batch) {
          tree.sync_all(batch) catch e { fail_unless_gone(e) }
        }
      },
    )
  )
}

// The system reports a lost write only once, so the last sync might not hear of it. But a file that
// has gone is left to the check of the parts, which names the first that's wrong.
pub fn fail_unless_gone(failure: io.Error) {
  if failure.reason is not :missing | :link { fail failure.error() }
}
