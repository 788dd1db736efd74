// Clears away the files that a change has replaced, or that a failed one has left behind.
import io
import ./manifest { Manifest }
import ./ownership
import ./sealed

// A failure here mustn't be taken for the change's, and the next change tries again.
pub fn tidy(folder: io.Folder, current: Manifest) {
  remove_unused(folder, current) catch e { Log.line("visits: couldn't remove unused files: {e}") }
}

pub fn remove_unused(folder: io.Folder, current: Manifest) {
  kept = current.sealed_files()
  remove_files_except(folder, kept)

  // One of these may have been removed already, and the user may have taken its name since.
  for seal in current.replaced {
    if not kept.has(seal.name) and sealed.is_present(folder, seal) {
      remove_file(folder, seal.name)
    }
  }
}

pub fn remove_files_except(folder: io.Folder, kept: [Text]) {
  claim before remove_file(_, name) { not kept.has(name) }

  for name in folder.list_names() {
    if ownership.is_removed_if_unused(name) and not kept.has(name) { remove_file(folder, name) }
  }
}

fn remove_file(folder: io.Folder, name: Str) { folder.remove(name, durable: false) }
