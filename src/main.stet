// reread DISC FOLDER [--improve EARLIER] [--wav FILE]
//
// Puts the disc in the simulated drive, and saves what can be recovered from it in the folder.
import cli
import io
import ./disc { DiscError }
import ./drive { Drive, DriveError }
import ./earlier { BadLine, Earlier, OtherLength }
import ./folder { discard_unfinished, save_recovery }
import ./fresh { MemoryTooLarge }
import ./listening_copy { ListeningCopy, WavNotSaved, WavRefused }
import ./options { Options }
import ./recognition { Unrecognized }
import ./replacement { OtherSound }
import ./report { Tally }
import ./safeguards { Harm, Paths }
import ./simulator { Simulator }
import ./wav
import ./window { Mismatch }

// The disc is the file that the earlier recovery saved its sound in.
type OwnSound {}

const no_match: LogLine = "the disc doesn't match the earlier recovery"

// No other function changes a file, and the last three only do once the folder's lock has been
// taken.
claim never uses files except [
  files.read,
  io.make_folders,
  io.lock,
  listening_copy.rehearse_save,
  discard_unfinished,
  save_recovery,
  ListeningCopy.save,
]

claim before discard_unfinished(_) { io.lock returned _ }
claim before save_recovery(_, _, _) { io.lock returned _ }

// So a run that's refused, at any point, leaves the old WAV.
claim before ListeningCopy.save(_, sound) {
  any save_recovery(output, _, _) returned _ { sound == output.sound }
}

fn recover(options: Options) -> Tally {
  claim if succeeds and options.wav is not none { ListeningCopy.save returned _ }
  claim if options.wav is none { ListeningCopy.save never called }
  claim before save_recovery(_, _, _) { options.wav is none or listening_copy.plan returned _ }
  claim before listening_copy.plan(_, _, spared) { spared.disc == options.disc.path() }

  // No save is begun, even as a rehearsal, until it's known not to clear away an input.
  claim before io.save_with(path, _, _) { Paths.check_hidden_file(saved: path) returned _ }
  claim before listening_copy.rehearse_save(path) {
    Paths.check_hidden_file(saved: path) returned _
  }

  claim before wav.save(path, _, _) { Paths.check_hidden_file(saved: path) returned _ }
  claim before Paths.check_hidden_file(spared, _) {
    spared.disc == options.disc.path()
      and every earlier.open(sound, list, _) returned _ { spared.earlier_files() == [sound, list] }
  }

  // A recovery's guesses read the same every time, so as a disc it would verify them all.
  claim before earlier.open(sound, _, _) {
    io.is_same_file(options.disc.path(), sound) returned false
  }

  paths = options.paths()
  output = paths.output

  // This comes first, so that an unfinished recovery is refused before it could be discarded.
  var previous: Earlier? = none
  if paths.earlier is some(given) {
    if io.is_same_file(paths.disc, given.sound) { fail OwnSound {} }
    previous = earlier.open(given.sound, given.doubts, Drive.length())
  }

  paths.check_hidden_file(output.doubts)
  paths.check_hidden_file(output.draft)

  var listening: ListeningCopy? = none
  if options.wav is some(file) { listening = listening_copy.plan(file, Drive.length(), paths) }

  io.make_folders(output.path)
  _lock = io.lock("{output.path}/")
  discard_unfinished(paths)
  tally = save_recovery(output, options.retries, previous)
  if listening is some(planned) { planned.save(output.sound) }
  tally
}

fn run(options: Options) -> Tally {
  with Drive = Simulator(disc.open(options.disc.path()), options.faults()) { recover(options) }
}

fn main() -> u8 {
  options = cli.read<Options>("reread") catch e { return cli.report(e) }
  tally = run(options) catch e {
    return match e {
      Harm(harm) => io.report(2, "reread: {harm.message}")
      OwnSound(_) => io.report(2, "reread: the disc is the earlier recovery's own sound")
      MemoryTooLarge(_) => io.report(2, "reread: the drive's memory is too large to empty")
      BadLine(line) =>
        io.report(2, "reread: line {line.number} of the earlier list {line.fault.message}")
      OtherLength(_) => io.report(2, "reread: {no_match}: their lengths differ")
      Mismatch(mismatch) => io.report(2, "reread: {no_match} at sample {mismatch.position}")
      Unrecognized(_) => io.report(2, "reread: {no_match}: no read holds a telling piece of it")
      OtherSound(second) => io.report(
        2,
        "reread: {no_match}: no read holds its shifted second at sample {second.start}",
      )
      WavRefused(wav) => io.report(2, "reread: can't save a WAV: {wav.obstacle}")
      WavNotSaved(wav) =>
        io.report(2, "reread: the recovery was saved, but not its WAV: {wav.obstacle}")
      DiscError(error) => io.report(2, "reread: {error.message}")
      DriveError(error) => io.report(2, "reread: {error.message}")
      io.Error(error) => io.report(2, "reread: {error}")
    }
  }

  if tally.spans == 0 { 0 } else { 1 }
}
