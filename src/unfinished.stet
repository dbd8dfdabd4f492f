// Gives access to a new folder while `file_trees` is still building it.
//
// It can't be found by its path. The hidden folder that it's in has a hash for a name if its own
// name is long, and may also hold trees that earlier runs left. So this sees where it's made,
// by wrapping `Fs` in a `Witness` that passes every call on unchanged.
//
// Stet calls such wrappers experimental, so look here first after an upgrade of the toolchain.
import error
import file_details
import file_trees { TreeWriter }
import io
import system { At, Disk, FolderAccess, Fs }

// Works as `file_trees.save_tree_with` does, but `fill` is also given the tree as an open folder.
pub fn save<E>(
  folder: Path,
  options: system.TreeOptions,
  fill: fn(edit TreeWriter, io.Folder) fails E | error.Error,
) {
  // allow(bypassed-provider): The witness stops nothing, and only has to see folders being made.
  with Fs, Made = Witness {} {
    file_trees.save_tree_with(folder, options, (edit writer) => {
      at = Made.latest_folder() else panic("the tree is made just before it's filled")
      fill(edit writer, open(at, folder.display()) catch e { fail e.error() })
    })
  }
}

fn open(at: At, name: Str) -> io.Folder {
  match Disk.open(at, :manage, :private) {
    :ok(handle) => file_details.folder_of(io.File.of(handle, name))
    :failed(reason) => fail io.Error { path: name, reason }
  }
}

port Made {
  latest_folder() readonly -> At?
}

type Witness { latest: At? = none }

Witness is Made {
  fn latest_folder(self) -> At? { @latest }
}

Witness is Fs {
  fn mkdir(edit self, at: At, access: FolderAccess) -> Fs.mkdir {
    @latest = at
    Fs.mkdir(at, access)
  }

  forward begin, read, write, list, list_with_stat, stat_path, prefetch, mkdir_above, rename, remove
}
