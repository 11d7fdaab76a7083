// A recovery's folder: what its files are called, and how they're saved.
import io
import ./earlier { Earlier }
import ./passes
import ./recovery { Retries }
import ./report { Tally }
import ./safeguards { Paths }

// The sound is saved as the draft, and only gets its own name once its list has been saved. So a
// sound never lacks its list, and a list with no draft beside it is that of a finished recovery.
pub data Folder { path: Path, sound: Path, doubts: Path, draft: Path }

pub fn Folder.new(path: Path) -> Folder {
  Folder {
    path,
    sound: "{path}/sound.raw",
    doubts: "{path}/doubts.txt",
    draft: "{path}/sound.unfinished",
  }
}

pub fn has_recovery_name(path: Str) -> Bool {
  path.split('/').last() is some("sound.raw" | "doubts.txt")
}

// Removes what's left of a run that was stopped before it named its sound.
pub fn discard_unfinished(paths: Paths) {
  claim never uses files except [files.read, io.remove]
  claim before io.remove(path, _) {
    (path == paths.output.doubts or path == paths.output.draft)
      and last io.is_same_file(paths.disc, path) returned false
      and (every file in paths.earlier_files() { last io.is_same_file(file, path) returned false })
      and io.exists(paths.output.draft) returned true
      and last io.exists(paths.output.sound) returned false
  }

  paths.check_discard()
  output = paths.output
  if io.exists(output.draft) and not io.exists(output.sound) {
    io.remove(output.doubts)  // This comes first, or a stop could leave it looking finished.
    io.remove(output.draft)
  }
}

pub fn save_recovery(output: Folder, retries: Retries, take previous: Earlier? = none) -> Tally {
  claim never uses files except [files.read, io.save_with, io.rename_new]
  claim before io.save_with(path, _, _) { path == output.draft or path == output.doubts }
  claim before io.save_with(path, _, _) { last io.exists(path) returned false }
  claim before io.rename_new(from, to, _) {
    from == output.draft and to == output.sound and io.save_with(output.doubts) returned _
  }

  safeguards.check_names_are_free(output)

  // The inner save finishes first.
  var tally = Tally(), summary = ""
  io.save_with(output.doubts, add_doubt => io.save_with(output.draft, add_sound => {
    (tally, summary) = if previous.take() is some(recovered) {
      passes.improve(recovered, retries, add_sound, add_doubt)
    } else {
      passes.extract(retries, add_sound, add_doubt)
    }
  }))

  io.rename_new(output.draft, output.sound)
  Console.print(summary)
  tally
}
