// reread DISC FOLDER
//
// Puts the disc in the simulated drive, and saves what can be recovered from it in the folder.
import cli
import io
import ./disc { DiscError }
import ./drive { Drive, DriveError, sector_samples, sectors_per_second }
import ./simulator { Faults, Simulator }

// Recovers the sound on DISC, a file of raw CD audio, through a simulated drive.
data Options { disc: cli.File, folder: cli.File }

Options is cli.Cli { disc as "DISC", folder as "FOLDER" }

type AlreadyRecovered {}

fn copy_disc(add_sound: fn([u8]) fails io.Error) {
  region_samples = sectors_per_second * sector_samples
  for start in 0..Drive.length() by region_samples {
    samples = drive.request(start / sector_samples, sectors_per_second, drive.top_speed)
    add_sound(drive.to_bytes(samples.first_items(Drive.length() - start)))
  }
}

fn recover(folder: Path) {
  sound_path: Path = "{folder}/sound.raw"
  io.make_folders(folder)
  _lock = io.lock("{folder}/")
  if io.exists(sound_path) { fail AlreadyRecovered {} }
  io.save_with(sound_path, add_sound => copy_disc(add_sound))
}

fn run(options: Options) {
  with Drive = Simulator(disc.open(options.disc.path()), Faults {}) {
    recover(options.folder.path())
  }
}

fn main() -> u8 {
  options = cli.read<Options>("reread") catch e { return cli.report(e) }
  run(options) catch e {
    return match e {
      AlreadyRecovered(_) => io.report(2, "reread: {options.folder} already holds a recovery")
      DiscError(error) => io.report(2, "reread: {error.message}")
      DriveError(error) => io.report(2, "reread: {error.message}")
      io.Error(error) => io.report(2, "reread: {error}")
    }
  }

  0
}
