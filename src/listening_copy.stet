// Where a run may save its WAV, and when. The WAV replaces what's there, unless that's needed.
import io
import ./wav

// `protected` has the files that the run reads or makes, whether or not they exist yet.
pub type ListeningCopy { path: Path, length: wav.Length, protected: List<Path> }

pub type Obstacle = too_long | protected | unwritable(io.Error)

pub Obstacle is Shown {
  fn text(self) -> LogLine {
    match self {
      :too_long => "the disc is too long for its 32-bit sizes"
      :protected => "it would overwrite the disc, or a recovery's file"
      :unwritable(error) => "{error}"
    }
  }
}

// The first comes before the disc is read, and the second after the recovery has been saved.
pub data WavRefused { obstacle: Obstacle }
pub data WavNotSaved { obstacle: Obstacle }

pub fn plan(path: Path, length: Size, take protected: List<Path>) -> ListeningCopy {
  fitting = wav.Length.of(length) else fail WavRefused { obstacle: :too_long }
  is_refused = would_harm(path, protected) catch error {
    fail WavRefused { obstacle: :unwritable(error) }
  }

  if is_refused { fail WavRefused { obstacle: :protected } }
  ListeningCopy { path, length: fitting, protected }
}

pub fn ListeningCopy.save(self, sound: Path) {
  // A link, or a disk that ignores case, may only lead to the recovery now that it exists.
  is_refused = would_harm(@path, @protected) catch error {
    fail WavNotSaved { obstacle: :unwritable(error) }
  }

  if is_refused { fail WavNotSaved { obstacle: :protected } }
  wav.save(@path, io.open(sound), @length) catch error {
    fail WavNotSaved { obstacle: :unwritable(error) }
  }
}

fn would_harm(path: Path, protected: [Path]) -> Bool {
  for file in protected {
    if io.is_same_file(path, file) or io.is_within(path, file) { return true }
  }

  // A recovery that the command doesn't mention can only be told by its files' names.
  io.stat(path) is not none
    and (has_recovery_name(path.display()) or has_recovery_name(io.real_path(path)))
}

fn has_recovery_name(path: Str) -> Bool { path.split('/').last() is some("sound.raw" | "doubts.txt") }
