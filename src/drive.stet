// All that the extractor may know about a drive. It never sees the disc in any other way.
import io

// One moment of sound: the left channel's 16 bits, and above them the right channel's.
pub type Sample = u32

pub const sample_bytes = 4
pub const sector_samples = 588
pub const sectors_per_second = 75
pub const samples_per_second = sectors_per_second * sector_samples

// A multiple of the speed at which the recording plays.
pub type Speed = Int where 1 <= it <= top_speed

pub const top_speed = 24

// A read starts at most this many samples early or late. One from sector 0 starts exactly, because
// the start of the disc is a hard stop.
pub const max_jitter = 256

// The silent sectors that follow the recording, and can be read like any others.
pub const lead_out_sectors = 90 * sectors_per_second

pub port Drive {
  // The length of the recording in samples, from the disc's table of contents.
  length() readonly -> Size

  // How long the drive has been at work. Each read moves this on by the time that it takes.
  clock() readonly -> Duration

  // The answer is always of the right size. It doesn't say where the read landed, whether any
  // samples were dropped or made up, or whether they came from the drive's memory.
  read(first_sector: Size, sectors: Size, speed: Speed) within forever
    -> sound(List<Sample>) | broken(io.Error)
    guarded claim if result is :sound(samples) { samples.size == sectors * sector_samples }
}

pub table DriveError | message: LogLine {
  no_answer          | "the drive didn't answer"
}

pub fn request(first_sector: Size, sectors: Size, speed: Speed) -> List<Sample> {
  match take Drive.read(first_sector, sectors, speed) {
    :sound(samples) => samples
    :broken(error) => fail error
    :timed_out | :canceled | :malformed => fail DriveError.no_answer
  }
}

pub fn to_bytes(samples: [Sample]) -> List<u8> {
  var bytes = List.filled(samples.size * sample_bytes, u8(0))
  for at, sample in samples { bytes.store_le32(at * sample_bytes, sample) }
  bytes
}
