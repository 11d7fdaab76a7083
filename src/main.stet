// reread DISC FOLDER
//
// Puts the disc in the simulated drive, and saves what can be recovered from it in the folder.
import cli
import io
import ./disc { DiscError }
import ./drive { Drive, DriveError }
import ./fresh { MemoryTooLarge }
import ./recovery { Recovery, Retries }
import ./report { Tally }
import ./simulator { Faults, Jitter, Rate, Simulator, Stretch }

// Recovers the sound on DISC, a file of raw CD audio, through a simulated drive. Saves it as
// FOLDER/sound.raw, and lists every sample that isn't verified in FOLDER/doubts.txt.
data Options {
  disc: cli.File,
  folder: cli.File,
  retries: Retries = 16,     // extra reads allowed for each second of sound
  memory: Size = 256,        // sectors that the drive remembers
  jitter: Jitter = 100,      // samples by which a read may land off position
  drops: Rate = 3,           // times a minute that the drive drops samples
  errors: Rate = 3,          // hidden errors in a minute
  scratches: List<Stretch>,  // samples that are hard to read unless slowly
  holes: List<Stretch>,      // samples that can't be read at all
  seed: u64 = 0,             // chooses where the drive's faults fall
}

Options is cli.Cli {
  disc as "DISC",
  folder as "FOLDER",
  scratches as "--scratch FIRST-LAST",
  holes as "--hole FIRST-LAST"
}

fn Options.faults(self) -> Faults {
  Faults {
    seed: @seed,
    memory: @memory,
    jitter: @jitter,
    drops: @drops,
    errors: @errors,
    scratches: @scratches,
    holes: @holes,
  }
}

table Refusal       | message: LogLine {
  already_recovered | "that folder already holds a recovery"
  would_harm_disc   | "the list of doubts would overwrite the disc"
}

// No file is written except by `save_recovery`, and only once the folder's lock has been taken.
claim never uses files except [files.read, io.make_folders, io.lock, save_recovery]
claim before save_recovery(_, _, _, _) { io.lock returned _ }

fn recover(options: Options) -> Tally {
  folder = options.folder.path()
  io.make_folders(folder)
  _lock = io.lock("{folder}/")
  save_recovery(options.disc.path(), "{folder}/sound.raw", "{folder}/doubts.txt", options.retries)
}

fn save_recovery(disc_path: Path, sound_path: Path, doubts_path: Path, retries: Retries) -> Tally {
  claim never uses files except [files.read, io.save_with]
  claim before io.save_with(path, _, _) {
    last io.exists(sound_path) returned false
      and last io.is_same_file(disc_path, doubts_path) returned false
      and (path == sound_path or path == doubts_path)
  }

  // A save replaces what has the name, or what a link of that name leads to, so it has to be free.
  claim before io.save_with(path, _, _) { last io.exists(path) returned false }

  if io.exists(sound_path) { fail Refusal.already_recovered }
  if io.is_same_file(disc_path, doubts_path) { fail Refusal.would_harm_disc }

  // The list is saved first, so whatever goes wrong, there's never a sound file without its list.
  var tally = Tally(), summary = ""
  io.save_with(sound_path, add_sound => io.save_with(doubts_path, add_doubt => {
    (tally, summary) = extract(retries, add_sound, add_doubt)
  }))

  Console.print(summary)
  tally
}

// Recovers the whole disc, and returns its tally and the summary to print.
fn extract(
  retries: Retries,
  add_sound: fn([u8]) fails io.Error,
  add_doubt: fn([u8]) fails io.Error,
) -> (Tally, Text) {
  claim if succeeds {
    any Drive.length() returned length { result.0.samples == length }
  }

  var recovery = Recovery.start(retries), tally = Tally()
  while recovery.next_region() is some(progress) {
    invariant tally.samples == recovery.ledger.taken_sound.size

    add_sound(drive.to_bytes(progress.sound))
    for span in progress.spans { add_doubt(report.line(span)) }
    tally.add(progress)
  }

  (tally, report.summary(tally, recovery.reader, Drive.clock()))
}

fn run(options: Options) -> Tally {
  with Drive = Simulator(disc.open(options.disc.path()), options.faults()) { recover(options) }
}

fn main() -> u8 {
  options = cli.read<Options>("reread") catch e { return cli.report(e) }
  tally = run(options) catch e {
    return match e {
      Refusal(refusal) => io.report(2, "reread: {refusal.message}")
      MemoryTooLarge(_) => io.report(2, "reread: the drive's memory is too large to empty")
      DiscError(error) => io.report(2, "reread: {error.message}")
      DriveError(error) => io.report(2, "reread: {error.message}")
      io.Error(error) => io.report(2, "reread: {error}")
    }
  }

  if tally.spans == 0 { 0 } else { 1 }
}
