import random
import system { FakeDisk }

with Fs, Disk, FileInfo, FileControl = FakeDisk.new()

fn new_scratch() -> io.File {
  io.create_new("scratch", replacing: none) catch e { fail e.error() }
}

test "it passes on just the bytes that are sure, in order" (seed: u32) {
  var rng = random.new(seed)
  var backlog = Backlog.new(Size.largest(), 1 + rng.below(20))
  var held = List<u8>(), expected = List<u8>(), passed = List<u8>()
  for _ in 0..40 {
    bytes = List.filled_by(rng.below(10), _ => u8(rng.below(256)))
    held.extend(bytes)
    sure = if rng.below(4) == 0 { rng.below(held.size + 1) } else { 0 }
    expected.extend(held[..sure])
    held.remove_range(0, sure)
    backlog.pass_on(bytes, held.size, new_scratch, piece => passed.extend(piece))
    expect passed == expected and backlog.latest.size <= backlog.max_in_memory
    if rng.below(5) == 0 and not held.is_empty() {
      backlog.skip(1)
      _ = held.remove(0)
    }
  }

  backlog.pass_on([], 0, new_scratch, piece => passed.extend(piece))
  expect passed == expected + held
}

test "the scratch file is used again, and never has more than the limit" {
  var backlog = Backlog.new(50, 4), passed = List<u8>()
  for count in [5, 5, 5, 99] {
    backlog.pass_on([], 0, new_scratch, piece => passed.extend(piece))
    for i in 1..=count {
      backlog.pass_on("0123456789", 10 * i, new_scratch, _ => {})
    }
  }

  expect passed == "0123456789".repeat(15).bytes and Fs.files["scratch"].size == 50
}
