// Sets up a simulated drive for a test, which has to provide a fake disk.
import io
import random
import ./disc
import ./drive { Drive, Sample, Speed }
import ./fresh { Reader, Reading }
import ./simulator { Faults, Simulator, Stretch }
import ./sounds { any_length }

pub fn drive_with(recording: [Sample], faults: Faults) -> Simulator {
  io.save("disc", drive.to_bytes(recording))
  Simulator(disc.open("disc"), faults)
}

// A read with exactly these samples, asked for at `sector`. The reader gives it the next serial.
pub fn reading_of(edit reader: Reader, samples: [Sample], sector: Size = 0) -> Reading {
  with Drive = drive_with(List.filled(sector * 588, u32(0)) + samples, Faults {}) {
    reader.read(sector, samples.size / 588, 1) else panic("this drive has no memory")
  }
}

pub fn new_reader() -> Reader {
  with Drive = drive_with([], Faults {}) { Reader.measure() }
}

pub data Request { first_sector: Size, sectors: Size, speed: Speed }

// What one of each second's reads, counted from 0, gets wrong at the position `at`. It's for a
// drive with no jitter or drops of its own.
pub data Mistake { attempt: Size, at: Size, dropped: Size = 0, flipped: Sample = 0 }

// Notes each request for the recording, as opposed to the lead-out, and makes the mistakes.
pub data Spy { mistakes: List<Mistake>, requests: List<Request> = [] }

pub Spy is Drive {
  forward length, clock

  fn read(edit self, first_sector: Size, sectors: Size, speed: Speed) -> Drive.read {
    if first_sector * 588 >= Drive.length() { return Drive.read(first_sector, sectors, speed) }
    mistakes = @mistakes.filter(mistake => mistake.attempt == @requests.size)
    @requests.push(Request { first_sector, sectors, speed })
    if mistakes.is_empty() { return Drive.read(first_sector, sectors, speed) }

    :sound(whole) = Drive.read(first_sector, sectors + 1, speed) else panic("the disc is readable")
    var samples = whole
    for mistake in mistakes {
      at = mistake.at - first_sector * 588
      if not (0 <= at < sectors * 588) { continue }
      samples[at] ^= mistake.flipped
      samples.remove_range(at, at + mistake.dropped)
    }

    :sound(samples[..sectors * 588])
  }
}

pub fn any_damage(edit rng: random.Rng, disc_length: Size) -> List<Stretch> {
  List.filled_by(rng.below(3), _ => {
    first = rng.below(disc_length)
    Stretch { first, last: first + any_length(edit rng) }
  })
}
