// A copy of recovered sound that ordinary players can open.
import file_changes { Writer }
import io
import ./drive { sample_bytes, samples_per_second }

// The larger of a WAV's two 32-bit sizes counts this much of the header, besides the sound.
const counted_header_bytes = 36

// A number of samples that a WAV can hold.
pub type Length = Int where 0 <= it <= (0xffff_ffff - counted_header_bytes) / sample_bytes

fn header(length: Length) -> List<u8> {
  claim result.size == 44
  claim result.le32(4) is some(rest) and 8 + rest == 44 + 4 * length
  claim result.le32(40) is some(sound_size) and sound_size == 4 * length

  var bytes = List<u8>()
  bytes.extend("RIFF")
  bytes.put_le32(u32(counted_header_bytes + length * sample_bytes))
  bytes.extend("WAVEfmt ")
  bytes.put_le32(16)  // The size of the next six fields.
  bytes.put_le16(1)   // PCM
  bytes.put_le16(2)   // Channels
  bytes.put_le32(samples_per_second)
  bytes.put_le32(samples_per_second * sample_bytes)
  bytes.put_le16(sample_bytes)
  bytes.put_le16(16)  // Bits in a channel
  bytes.extend("data")
  bytes.put_le32(u32(length * sample_bytes))
  bytes
}

// Replaces the file at `path`, in one step, with a WAV of `sound`, which has `length` raw samples.
pub fn save(path: Path, sound: io.File, length: Length) {
  claim never uses files except [files.read, file_changes.save_by_writer, write]
  claim before file_changes.save_by_writer(saved, _, _) { saved == path }
  claim before write(_, source, samples) { source.name == sound.name and samples == length }
  claim write.calls.size <= 1
  claim if succeeds { write returned _ }

  file_changes.save_by_writer(path, out => write(edit out, sound, length))
}

// Adds the header, and then each second of the sound in turn, just as it was read.
fn write(edit out: Writer, sound: io.File, length: Length) {
  claim never uses files except [files.read, Writer.add]
  claim if succeeds { Writer.add.calls.size == 1 + length.ceil_div(44_100) }
  claim before Writer.add(_, bytes) {
    second = Writer.add.calls.size - 1
    if second < 0 {
      bytes == header(length)
    } else {
      last io.File.read_exact(file, at, _) returned some(piece)
        and file.name == sound.name
        and at == 4 * 44_100 * second
        and at + piece.size == 4 * min(44_100 * (second + 1), length)
        and bytes == piece
    }
  }

  out.add(header(length))
  for second in 0..length.ceil_div(samples_per_second) {
    start = second * samples_per_second
    size = min(samples_per_second, length - start) * sample_bytes
    out.add(sound.read_exact(start * sample_bytes, size) else fail sound.error(:changed))
  }
}
