// reread DISC FOLDER [--improve EARLIER] [--wav FILE]
//
// Puts the disc in the simulated drive, and saves what can be recovered from it in the folder.
import cli
import io
import ./disc { DiscError }
import ./drive { Drive, DriveError }
import ./earlier { BadLine, Earlier, OtherLength }
import ./fresh { MemoryTooLarge }
import ./inputs { InputAtRisk, Inputs }
import ./listening_copy { ListeningCopy, WavNotSaved, WavRefused }
import ./options { Options }
import ./passes
import ./recognition { Unrecognized }
import ./recovery { Retries }
import ./replacement { OtherSound }
import ./report { Tally }
import ./simulator { Simulator }
import ./wav
import ./window { Mismatch }

table Refusal       | message: LogLine {
  already_recovered | "that folder already holds a recovery"
  already_listed    | "that folder already holds a list of doubts"
  own_sound         | "the disc is the earlier recovery's own sound"
}

const no_match: LogLine = "the disc doesn't match the earlier recovery"

// The sound is saved as the draft, and only gets its own name once its list has been saved. So a
// sound never lacks its list, and a list with no draft beside it is that of a finished recovery.
data Outputs { sound: Path, doubts: Path, draft: Path }

// No other function changes a file, and the last three only do once the folder's lock has been
// taken.
claim never uses files except [
  files.read,
  io.make_folders,
  io.lock,
  listening_copy.rehearse_save,
  discard_unfinished,
  save_recovery,
  ListeningCopy.save,
]

claim before discard_unfinished(_, _, _) { io.lock returned _ }
claim before save_recovery(_, _, _) { io.lock returned _ }

// So a run that's refused, at any point, leaves the old WAV.
claim before ListeningCopy.save(_, sound) {
  any save_recovery(outputs, _, _) returned _ { sound == outputs.sound }
}

fn recover(options: Options) -> Tally {
  claim if succeeds and options.wav is not none { ListeningCopy.save returned _ }
  claim if options.wav is none { ListeningCopy.save never called }
  claim before save_recovery(_, _, _) { options.wav is none or listening_copy.plan returned _ }
  claim before listening_copy.plan(_, _, _, protected, _) { protected.has(options.disc.path()) }

  // No save is begun, even as a rehearsal, until it's known not to clear away an input.
  claim before io.save_with(path, _, _) { Inputs.check_save(saved: path) returned _ }
  claim before listening_copy.rehearse_save(path) { Inputs.check_save(saved: path) returned _ }
  claim before wav.save(path, _, _) { Inputs.check_save(saved: path) returned _ }
  claim before Inputs.check_save(spared, _) {
    spared.disc == options.disc.path()
      and every earlier.open(sound, list, _) returned _ { spared.earlier_files == [sound, list] }
  }

  // A recovery's guesses read the same every time, so as a disc it would verify them all.
  claim before earlier.open(sound, _, _) {
    io.is_same_file(options.disc.path(), sound) returned false
  }

  folder = options.folder.path()
  outputs = Outputs {
    sound: "{folder}/sound.raw",
    doubts: "{folder}/doubts.txt",
    draft: "{folder}/sound.unfinished",
  }

  // This comes first, so that an unfinished recovery is refused before it could be discarded.
  var previous: Earlier? = none, earlier_files = List<Path>()
  if options.improve is some(given) {
    earlier_files = ["{given.path()}/sound.raw", "{given.path()}/doubts.txt"]
    if io.is_same_file(options.disc.path(), earlier_files[0]) { fail Refusal.own_sound }
    previous = earlier.open(earlier_files[0], earlier_files[1], Drive.length())
  }

  inputs = Inputs { disc: options.disc.path(), earlier_files }
  inputs.check_save(outputs.doubts)
  inputs.check_save(outputs.draft)

  var listening: ListeningCopy? = none
  if options.wav is some(file) {
    protected = [options.disc.path(), outputs.sound, outputs.doubts, outputs.draft] + earlier_files
    listening = listening_copy.plan(file, folder, Drive.length(), protected, inputs)
  }

  io.make_folders(folder)
  _lock = io.lock("{folder}/")
  discard_unfinished(options.disc.path(), earlier_files, outputs)
  tally = save_recovery(outputs, options.retries, previous)
  if listening is some(planned) { planned.save(outputs.sound) }
  tally
}

// Removes what's left of a run that was stopped before it named its sound.
fn discard_unfinished(disc_path: Path, earlier_files: [Path], outputs: Outputs) {
  claim never uses files except [files.read, io.remove]
  claim before io.remove(path, _) {
    (path == outputs.doubts or path == outputs.draft)
      and last io.is_same_file(disc_path, path) returned false
      and (every file in earlier_files { last io.is_same_file(file, path) returned false })
      and io.exists(outputs.draft) returned true
      and last io.exists(outputs.sound) returned false
  }

  if io.is_same_file(disc_path, outputs.doubts) or io.is_same_file(disc_path, outputs.draft) {
    fail InputAtRisk.disc
  }

  // Links can give an earlier recovery's files these names too.
  for file in earlier_files {
    if io.is_same_file(file, outputs.doubts) or io.is_same_file(file, outputs.draft) {
      fail InputAtRisk.earlier
    }
  }

  if io.exists(outputs.draft) and not io.exists(outputs.sound) {
    io.remove(outputs.doubts)  // This comes first, or a stop could leave it looking finished.
    io.remove(outputs.draft)
  }
}

fn save_recovery(outputs: Outputs, retries: Retries, take previous: Earlier? = none) -> Tally {
  claim never uses files except [files.read, io.save_with, io.rename_new]
  claim before io.save_with(path, _, _) { path == outputs.draft or path == outputs.doubts }
  claim before io.rename_new(from, to, _) {
    from == outputs.draft and to == outputs.sound and io.save_with(outputs.doubts) returned _
  }

  // A save replaces what has the name, or what a link of that name leads to, so it has to be free.
  claim before io.save_with(path, _, _) { last io.exists(path) returned false }

  if io.exists(outputs.sound) or io.exists(outputs.draft) { fail Refusal.already_recovered }
  if io.exists(outputs.doubts) { fail Refusal.already_listed }

  // The inner save finishes first.
  var tally = Tally(), summary = ""
  io.save_with(outputs.doubts, add_doubt => io.save_with(outputs.draft, add_sound => {
    (tally, summary) = if previous.take() is some(recovered) {
      passes.improve(recovered, retries, add_sound, add_doubt)
    } else {
      passes.extract(retries, add_sound, add_doubt)
    }
  }))

  io.rename_new(outputs.draft, outputs.sound)
  Console.print(summary)
  tally
}

fn run(options: Options) -> Tally {
  with Drive = Simulator(disc.open(options.disc.path()), options.faults()) { recover(options) }
}

fn main() -> u8 {
  options = cli.read<Options>("reread") catch e { return cli.report(e) }
  tally = run(options) catch e {
    return match e {
      Refusal(refusal) => io.report(2, "reread: {refusal.message}")
      InputAtRisk(input) => io.report(2, "reread: {input.message}")
      MemoryTooLarge(_) => io.report(2, "reread: the drive's memory is too large to empty")
      BadLine(line) =>
        io.report(2, "reread: line {line.number} of the earlier list {line.fault.message}")
      OtherLength(_) => io.report(2, "reread: {no_match}: their lengths differ")
      Mismatch(mismatch) => io.report(2, "reread: {no_match} at sample {mismatch.position}")
      Unrecognized(_) => io.report(2, "reread: {no_match}: no read holds a telling piece of it")
      OtherSound(second) => io.report(
        2,
        "reread: {no_match}: no read holds its shifted second at sample {second.start}",
      )
      WavRefused(wav) => io.report(2, "reread: can't save a WAV: {wav.obstacle}")
      WavNotSaved(wav) =>
        io.report(2, "reread: the recovery was saved, but not its WAV: {wav.obstacle}")
      DiscError(error) => io.report(2, "reread: {error.message}")
      DriveError(error) => io.report(2, "reread: {error.message}")
      io.Error(error) => io.report(2, "reread: {error}")
    }
  }

  if tally.spans == 0 { 0 } else { 1 }
}
