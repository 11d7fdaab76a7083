// The command line. The comments on `Options` are what --help prints.
import cli
import ./folder { Folder }
import ./recovery { Retries }
import ./safeguards { Paths }
import ./simulator { Faults, Jitter, Rate, Stretch }

// Recovers the sound on DISC, a file of raw CD audio, through a simulated drive. Saves it as
// FOLDER/sound.raw, and lists every sample that isn't verified in FOLDER/doubts.txt.
pub data Options {
  disc: cli.File,
  folder: cli.File,
  improve: cli.File?,        // build on the recovery in this folder, and reread only its doubts
  wav: cli.File?,            // also save the sound as a WAV, replacing any file that's there
  retries: Retries = 16,     // extra reads allowed for each second of sound
  memory: Size = 256,        // sectors that the drive remembers
  jitter: Jitter = 100,      // samples by which a read may land off position
  drops: Rate = 3,           // times a minute that the drive drops samples
  errors: Rate = 3,          // hidden errors in a minute
  scratches: List<Stretch>,  // samples that are hard to read unless slowly
  holes: List<Stretch>,      // samples that can't be read at all
  seed: u64 = 0,             // chooses where the drive's faults fall
}

Options is cli.Cli {
  disc as "DISC",
  folder as "FOLDER",
  improve as "--improve EARLIER",
  wav as "--wav FILE",
  scratches as "--scratch FIRST-LAST",
  holes as "--hole FIRST-LAST"
}

pub fn Options.paths(self) -> Paths {
  Paths {
    disc: @disc.path(),
    earlier: @improve.map(given => Folder(given.path())),
    output: Folder(@folder.path()),
  }
}

pub fn Options.faults(self) -> Faults {
  Faults {
    seed: @seed,
    memory: @memory,
    jitter: @jitter,
    drops: @drops,
    errors: @errors,
    scratches: @scratches,
    holes: @holes,
  }
}
