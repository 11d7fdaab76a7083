// What keeps the disc and earlier recoveries safe. A run could destroy a file in four ways, and
// each has its check here. The code that changes files has claims that it makes these checks first.
//
//   saving over it                        check_names_are_free
//   removing it as a stopped run's        Paths.check_discard
//   clearing it as a save's hidden file   Paths.check_hidden_file
//   replacing it with the WAV             Paths.is_protected
import io
import ./folder { Folder }
import ./hidden_file { would_clear }

// The files that a run reads, and those of the recovery that it makes, which needn't exist yet.
pub data Paths { disc: Path, earlier: Folder?, output: Folder }

pub table Harm      | message: LogLine {
  disc              | "the recovery would overwrite the disc"
  earlier           | "the recovery would overwrite the earlier one"
  already_recovered | "that folder already holds a recovery"
  already_listed    | "that folder already holds a list of doubts"
}

// The earlier recovery is just these files, so the new one may lie inside its folder.
pub fn Paths.earlier_files(self) -> List<Path> {
  if @earlier is some(recovery) { [recovery.sound, recovery.doubts] } else { [] }
}

// A save replaces what has the name, or what a link of that name leads to, so it has to be free.
pub fn check_names_are_free(output: Folder) {
  if io.exists(output.sound) or io.exists(output.draft) { fail Harm.already_recovered }
  if io.exists(output.doubts) { fail Harm.already_listed }
}

// Fails if an input would pass for what a stopped run has left, by its name or through a link.
pub fn Paths.check_discard(self) {
  if is_discardable(@disc, @output) { fail Harm.disc }
  for file in @earlier_files() {
    if is_discardable(file, @output) { fail Harm.earlier }
  }
}

fn is_discardable(file: Path, output: Folder) -> Bool {
  io.is_same_file(file, output.doubts) or io.is_same_file(file, output.draft)
}

// Fails if an input is the hidden file that a save to the path `saved` would clear away. Someone
// may be rescuing that very file.
pub fn Paths.check_hidden_file(self, saved: Path) {
  claim if succeeds {
    would_clear(saved, @disc) returned false
      and every file in @earlier_files() { would_clear(saved, file) returned false }
  }

  if would_clear(saved, @disc) { fail Harm.disc }
  for file in @earlier_files() {
    if would_clear(saved, file) { fail Harm.earlier }
  }
}

// Whether `path` leads to the disc or to any recovery's file, so that the WAV mustn't be saved
// there.
pub fn Paths.is_protected(self, path: Path) -> Bool {
  for file in @all() {
    if io.is_same_file(path, file) or io.is_within(path, file) { return true }
  }

  // A recovery that the command doesn't mention can only be told by its files' names.
  io.stat(path) is not none
    and (folder.has_recovery_name(path.display()) or folder.has_recovery_name(io.real_path(path)))
}

pub fn Paths.all(self) -> List<Path> {
  claim result.has(@disc)

  [@disc, @output.sound, @output.doubts, @output.draft] + @earlier_files()
}
