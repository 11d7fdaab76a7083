// A copy of recovered sound that ordinary players can open.
import io
import ./drive { sample_bytes, sector_samples, sectors_per_second }

const samples_per_second = sectors_per_second * sector_samples
const piece_bytes = samples_per_second * sample_bytes

// The larger of a WAV's two 32-bit sizes counts this much of the header, besides the sound.
const counted_header_bytes = 36

// A number of samples that a WAV can hold.
pub type Length = Int where 0 <= it <= (0xffff_ffff - counted_header_bytes) / sample_bytes

fn header(length: Length) -> List<u8> {
  var bytes = List<u8>()
  bytes.extend("RIFF")
  bytes.put_le32(u32(counted_header_bytes + length * sample_bytes))
  bytes.extend("WAVEfmt ")
  bytes.put_le32(16)  // The size of the next six fields.
  bytes.put_le16(1)   // PCM
  bytes.put_le16(2)   // Channels
  bytes.put_le32(samples_per_second)
  bytes.put_le32(samples_per_second * sample_bytes)
  bytes.put_le16(sample_bytes)
  bytes.put_le16(16)  // Bits in a channel
  bytes.extend("data")
  bytes.put_le32(u32(length * sample_bytes))
  bytes
}

// Replaces the file at `path`, in one step, with a WAV of `sound`, which has `length` raw samples.
pub fn save(path: Path, sound: io.File, length: Length) {
  size = length * sample_bytes
  io.save_with(path, add => {
    add(header(length))
    for at in 0..size by piece_bytes {
      add(sound.read_exact(at, min(piece_bytes, size - at)) else fail sound.error(:changed))
    }
  })
}
