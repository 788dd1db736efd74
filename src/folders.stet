// A command opens its store's folder once, and stays in it whatever takes its place meanwhile.
import file_details
import io
import system

pub type WrongFolder = no_store | not_empty

pub fn to_read(path: Path) -> io.Folder {
  io.Folder.open_to_read(path) catch io.Error { reason: :missing, .. } { fail WrongFolder.no_store }
}

pub fn to_edit(path: Path) -> io.Folder {
  io.Folder.open_to_edit(path) catch io.Error { reason: :missing, .. } { fail WrongFolder.no_store }
}

// Returns where the file with this name is, since its user may have moved it to a subfolder and
// left a link. Any other link could lead to another store, and is left for the folder to refuse.
pub fn place_of(folder: io.Folder, name: Str) -> Text {
  if folder.stat(name)?.kind != :link { return name }
  target = system.decode_file_name(file_details.link_target_in(folder, name))
  steps = target.split('/').filter(step => step != ".")
  if steps.any(step => step is "" | "..") { name } else { steps.join("/") }
}

// Whether the path leads to the file with this name, or is itself a link with this name.
pub fn leads_to(path: Path, folder: io.Folder, name: Str) -> Bool {
  is_same(io.stat_no_follow(path), folder.stat(name))
    or is_same(io.stat(path), folder.stat(place_of(folder, name)))
}

fn is_same(first: io.Stat?, second: io.Stat?) -> Bool {
  first is some(one) and second is some(other) and one.is_same_file(other)
}
