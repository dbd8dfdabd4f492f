import system { FakeDisk }
import unix { FakeProcess }
import ./unfinished

with Fs, Disk, FileInfo, FileControl = FakeDisk.new(), Process = FakeProcess {}

// Saves four bytes in a tree that has no last sync, so that any sync is an early one.
fn save(folder: Path, step: Size) {
  options = system.TreeOptions { max_total_bytes: 4, durable: false }

  // allow(unused-provider): The `Fs` that `unfinished.save` provides is only for the library's own
  // calls, so this closure doesn't need it.
  unfinished.save(folder, options, (edit writer, tree) => during(tree, step, wrote => {
    writer.add_file("a", fill: add => add("text"))
    wrote("a", 4)
    _ = tasks.sleep(1s)
  }))
}

test "nothing is saved if an early sync fails" {
  Fs.failing_syncs = 1
  expect save(each("out", "./out", "out/"), 4) fails error.Error { .. }
  expect Fs.failing_syncs == 0 and not io.exists("out")
}

test "nothing is synced before a whole step has been written" {
  Fs.failing_syncs = 1
  save("out", 5)
  expect Fs.failing_syncs == 1 and io.read("out/a") == "text".bytes
}
