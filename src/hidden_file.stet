// A save first writes a hidden file, such as .listen.wav.0f1d05aa76e14817.saving~, and clears away
// any that a stopped save of that name has left. This module knows such a file when it sees one.
import file_details
import file_trees
import io
import system
import unicode
import unix { FileInfo }

// A hidden name has only the start of a very long one, but is then longer than this.
const long_name_bytes = 200

// Whether a save to the path `saved` could clear `file` away.
pub fn would_clear(saved: Path, file: Path) -> Bool {
  // A file that's open, such as standard input, may no longer have a name.
  real_path = io.real_path(file) catch io.Error { reason: :missing, .. } { return false }
  (folder, some(hidden)) = real_path.cut_last('/') else panic("a real path is absolute")
  if not file_trees.is_unfinished(hidden) { return false }

  // A save follows a link, unless that has been discarded by then.
  for target in [saved, file_details.resolve_link(saved)] {
    if is_named_after(hidden, target) and lies_in(target, folder) { return true }
  }

  false
}

// Case is ignored, since the disk may ignore it.
fn is_named_after(hidden: Str, path: Path) -> Bool {
  name = unicode.lower(system.decode_file_name((path.name() else return false).bytes))
  stem = unicode.lower(hidden.trim_prefix(".").trim_suffix(".saving~").cut_last('.').0)
  stem == name or (hidden.size > long_name_bytes and name.starts_with(stem))
}

// The limits in package.stet don't list the WAV's folder, so it can only be asked for its path.
fn lies_in(path: Path, real_folder: Str) -> Bool {
  match FileInfo.open_parent(path, :read) {
    :ok(parent) => match FileInfo.real_path_of(parent) {
      :ok(found) => found.trim_suffix("/") == real_folder
      :failed(reason) => fail io.error(path, reason)
    }
    :failed(:missing | :not_folder) => false
    :failed(reason) => fail io.error(path, reason)
  }
}
