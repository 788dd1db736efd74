// Reads, copies and damages a store's files behind the program's back.
import bytes
import file_details
import io
import system
import server/scenarios { write_file }
import /src/blocks
import /src/manifest

// The files of a `filled` store, apart from its manifest.
pub const store_files: List<Text> = [
  "feed", "sealed-000002.final", "sealed-000002.clicks", "sealed-000002.visits",
  "sealed-000003.clicks", "sealed-000003.visits",
]

pub const all_files: List<Text> = store_files + ["manifest"]

pub fn on_machine(f: fn()) { scenarios.main_host().run_function(f) }

pub fn contents_of(path: Str) -> List<u8> {
  scenarios.read_file_bytes(path) else panic("the store has that file")
}

pub fn files_on_disk() -> Map<Text, List<u8>> {
  scenarios.main_host().edit_disk(disk => copy disk.files)
}

pub fn names_in_store() -> List<Text> {
  paths = scenarios.main_host().edit_disk(disk => disk.files.keys())
  paths.filter_map(path => Text(try path.strip_prefix("s/"))).sorted()
}

// Does what `cp -r` or `cp -al` does, once anything at `to` has been removed.
pub fn copy_folder(from: Path, to: Path, by_links: Bool = false) {
  on_machine(() => {
    io.remove_tree(to)
    io.make_folders(to)
    for name in io.list_names(from) {
      if by_links {
        file_details.make_hard_link("{from}/{name}", "{to}/{name}")
      } else {
        io.copy_file("{from}/{name}", "{to}/{name}")
      }
    }
  })
}

pub fn point_link(link: Path, target: Str) {
  on_machine(() => {
    io.remove(link)
    file_details.make_symlink(system.any_path(target), link)
  })
}

pub type Damage = flipped_bit | zeroed | cut_short | removed

// Damages a file of the store, at a place that's so many quarters of the way through it.
pub fn damage_file(name: Str, damage: Damage, quarter: Int) {
  var contents = contents_of("s/{name}")
  at = (contents.size - 1) * quarter / 4
  match damage {
    :flipped_bit => contents[at] ^= 1
    :zeroed => for edit byte in contents[at..] { byte = 0 }
    :cut_short => contents.truncate(at)
    :removed => return scenarios.remove_file("s/{name}")
  }

  write_file("s/{name}", contents)
}

pub fn manifest_of(folder: Str) -> manifest.Manifest {
  frame = contents_of("{folder}/manifest")
  bytes.try_decode<manifest.Manifest>(frame[8..frame.size - 12]) else panic("it's one sound block")
}

// Replaces the manifest of the store "s" with a sound one that has been altered.
pub fn forge_manifest(alter: fn(edit manifest.Manifest)) {
  var forged = manifest_of("s")
  alter(edit forged)
  write_file("s/manifest", blocks.framed(bytes.encode(forged), 0))
}
