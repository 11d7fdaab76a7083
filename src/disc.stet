// What is really on the disc, which is kept in a file of raw samples.
import io
import ./drive { Sample, sample_bytes, sector_samples }

const block_samples = 32 * sector_samples

pub type Disc {
  file: io.File,
  pub readonly length: Size,
  block_start: Size = 0,
  block: List<Sample> = [],  // The part of the file that was loaded last.
}

pub table DiscError | message: LogLine {
  partial_sample    | "the disc's size isn't a multiple of 4 bytes"
  not_a_file        | "the disc has to be a regular file"
}

pub fn open(path: Path) -> Disc {
  file = io.open(path)
  stat = file.stat()
  if stat.kind is not :file { fail DiscError.not_a_file }
  if stat.size % sample_bytes != 0 { fail DiscError.partial_sample }
  Disc { file, length: stat.size / sample_bytes }
}

// Appends the samples in `from..from + count`. Beyond the recording, the disc is silent.
pub fn Disc.copy_to(edit self, edit out: List<Sample>, from: Size, count: Size) {
  recorded = min(count, max(@length - from, 0))
  if recorded > 0 {
    if from < @block_start or from + recorded > @block_start + @block.size {
      @load(from, min(max(recorded, block_samples), @length - from))
    }

    at = from - @block_start
    out.extend(@block[at..at + recorded])
  }

  out.grow_by(count - recorded, 0)
}

fn Disc.load(edit self, from: Size, count: Size) {
  bytes =
    @file.read_exact(from * sample_bytes, count * sample_bytes) else fail @file.error(:changed)
  @block = bytes.load_le32s(sample => sample)
  @block_start = from
}
