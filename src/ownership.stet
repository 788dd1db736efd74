// Names a store's files, and tells them from any that its user keeps in the same folder.
//
// A name usually settles whose a file is. But earlier builds gave their sealed files no prefix, so
// those look like a user's `20260101.clicks`. One is only the store's if it matches its seal.
import file_trees
import io
import ./folders
import ./manifest
import ./sealed

pub const feed_name = "feed"
pub const manifest_name = "manifest"
const sealed_prefix = "sealed-"

// What a sealed file holds.
pub type Kind = clicks | visits | final

pub fn sealed_name(number: Int, kind: Kind) -> Text {
  "{sealed_prefix}{number.zero_pad(6)}.{kind.name}"
}

pub fn is_sealed_name(name: Str) -> Bool {
  numbered = name.strip_prefix(sealed_prefix) else return false
  is_numbered(numbered)
}

// Whether this is a sealed file's name without its prefix, as an earlier build would have given it.
fn is_numbered(name: Str) -> Bool {
  (digits, some(extension)) = name.cut('.') else return false
  digits.size >= 6
    and digits.bytes.all(byte => byte.is_digit())
    and Kind.from_name(extension) is not none
}

// Whether this is the name that the file `saved` has until its save is finished.
fn is_unfinished_save(name: Str, saved: Str) -> Bool {
  digits = name.strip_prefix(".{saved}.")?.strip_suffix(".saving~") else return false
  digits.size == 16 and digits.bytes.all(byte => byte.to_digit(16) is not none)
}

// Whether a change may write over or remove whatever has this name.
fn is_own_name(name: Str) -> Bool {
  is_sealed_name(name)
    or [feed_name, manifest_name].any(saved => name == saved or is_unfinished_save(name, saved))
}

// An unfinished manifest is removed by the next save, but the feed may never be saved again.
pub fn is_removed_if_unused(name: Str) -> Bool {
  is_sealed_name(name) or is_unfinished_save(name, feed_name)
}

// Whether the path leads to a file that a change may write or remove.
pub fn owns(folder: io.Folder, file: Path) -> Bool {
  folder.list_names().any(name => if is_own_name(name) {
    folders.leads_to(file, folder, name)
  } else {
    is_numbered(name) and folders.leads_to(file, folder, name) and is_old_file(folder, name)
  })
}

pub fn is_feed(folder: io.Folder, file: Path) -> Bool { folders.leads_to(file, folder, feed_name) }

// Whether this is a file that an earlier build sealed, which its name can't show.
fn is_old_file(folder: io.Folder, name: Str) -> Bool {
  current = manifest.load(folder)
  (current.seals() + current.replaced).any(
    seal => seal.name == name and sealed.is_present(folder, seal)
  )
}

// Returns those of a folder's names that may be sealed files, for when there's no manifest to go
// by. An earlier build's names could be anyone's, so they only count beside a feed.
pub fn sealed_among(names: [Text]) -> List<Text> {
  has_feed = names.has(feed_name)
  names.filter(name => is_sealed_name(name) or (has_feed and is_numbered(name)))
}

// Whether a store may be created here, where an `init` that was killed may have left an unfinished
// manifest. This overlooks any program's unfinished save, which does that file no harm. But
// `is_unfinished_save` has to be exact, since a file that passes it is removed or refused as input.
pub fn counts_as_empty(folder: io.Folder) -> Bool {
  folder.list_names().all(name => file_trees.is_unfinished(name))
}
