// Joins the reader's blocks and seams into the bytes of each part.
import error
import io
import ./backlog { Backlog }
import ./blocks { Block }

// `opening` is what the next part begins with, until its first block comes.
pub type Joiner {
  tree: read io.Folder,
  backlog: Backlog,
  opening: List<u8> = [],
  pub readonly is_finished: Bool = false,
}

// Any scratch file for the backlog is made in `tree`.
pub fn Joiner.new(tree: io.Folder, take backlog: Backlog) -> Joiner { Joiner { tree, backlog } }

// Gives `add` all that's now sure to be in the block's part, and returns how many bytes that is.
pub fn Joiner.join(edit self, block: Block, add: fn([u8]) fails error.Error) -> Size {
  var size: Size = 0
  @pass_on(block, bytes => {
    add(bytes)
    size += bytes.size
  })

  size
}

fn Joiner.pass_on(edit self, block: Block, add: fn([u8]) fails error.Error) {
  add(replace(edit @opening, []))
  @backlog.pass_on(block.buffer.bytes(), block.unsure, () => new_scratch(@tree), add)
  if block.next is :same_part { return }
  add(block.seam.ending)
  @backlog.skip(block.seam.gap)
  (@opening, @is_finished) = (block.seam.opening, block.next is :nothing)
}

// The file loses its name at once. Until then it's in the unfinished tree, so that a run that's
// killed leaves nothing anywhere else.
fn new_scratch(tree: io.Folder) -> io.File {
  {
    file = tree.create_new("scratch", replacing: none, mode: 0o600)
    tree.remove("scratch", durable: false)
    file
  } catch e {
    fail error.other("there's no place for a scratch file: {e}")
  }
}
