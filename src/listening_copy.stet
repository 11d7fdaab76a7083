// Where a run may save its WAV, and when. The WAV replaces what's there, unless that's needed.
import cli
import file_changes
import io
import ./safeguards { Paths }
import ./wav

pub type ListeningCopy { path: Path, length: wav.Length, paths: Paths }

pub type Obstacle = too_long | protected | unwritable(io.Error)

pub Obstacle is Shown {
  fn text(self) -> LogLine {
    match self {
      :too_long => "the disc is too long for its 32-bit sizes"
      :protected => "it would overwrite the disc, or a recovery's file"
      :unwritable(error) => "{error}"
    }
  }
}

// The first comes before the disc is read, and the second after the recovery has been saved.
pub data WavRefused { obstacle: Obstacle }
pub data WavNotSaved { obstacle: Obstacle }

// Refuses a WAV that couldn't be saved once the recovery's folder has been made.
pub fn plan(file: cli.File, length: Size, paths: Paths) -> ListeningCopy {
  claim if succeeds {
    result.path == file.path() and result.length == length and result.paths == paths
  }

  (path, folder) = (file.path(), paths.output.path)
  fitting = wav.Length.of(length) else fail WavRefused { obstacle: :too_long }
  {
    if io.is_within(folder, path) { fail io.error(path, :is_folder) }
    if paths.is_protected(path) { fail WavRefused { obstacle: :protected } }
    paths.check_hidden_file(path)
    rehearse_save(path) catch io.Error(error) {
      if not (error.reason is :missing and makes_room_for(folder, file)) { fail error }
    }
  } catch io.Error(error) {
    fail WavRefused { obstacle: :unwritable(error) }
  }

  ListeningCopy { path, length: fitting, paths }
}

pub fn ListeningCopy.save(self, sound: Path) {
  claim never uses files except [files.read, wav.save]
  claim if succeeds { wav.save returned _ }
  claim before wav.save(path, source, length) {
    path == @path
      and source.name == sound.display()
      and length == @length
      and every file in @paths.all() { last io.is_same_file(path, file) returned false }
  }

  {
    // A link, or a disk that ignores case, may only lead to the recovery now that it exists.
    if @paths.is_protected(@path) { fail WavNotSaved { obstacle: :protected } }
    wav.save(@path, io.open(sound), @length)
  } catch io.Error(error) {
    fail WavNotSaved { obstacle: :unwritable(error) }
  }
}

type Abandoned {}

// Begins a save and abandons it, so it fails as a real one would, but changes nothing.
fn rehearse_save(path: Path) {
  claim never uses files except [file_changes.save_by_writer]
  claim file_changes.save_by_writer never returned _

  file_changes.save_by_writer(path, _ => fail Abandoned {}) catch Abandoned(_) {}
}

// Whether the file lies in `folder` itself, or in one above it. The limits in package.stet don't
// let us look at those above, so they're compared as they're spelled.
fn makes_room_for(folder: Path, file: cli.File) -> Bool {
  name = file.path().name() else return false
  io.is_within("{folder}/{name}", file.path())
    or folder.display().starts_with("{file.setting().parent_folder()}/")
}
