import system { FakeDisk }
import ./bench { drive_with }
import ./simulator { Faults, Stretch }
import ./sounds { speech }

with Fs, Disk, FileInfo, FileControl = FakeDisk.new()

// No two physical reads of this disc are alike, so a sector that comes twice came from memory.
fn ruined(memory: Size) -> Faults {
  Faults { memory, holes: [Stretch { first: 0, last: 99_999 }] }
}

fn share_a_sector(first: Reading, second: Reading) -> Bool {
  first.samples.chunks(588).any(sector => second.samples.chunks(588).has(sector))
}

test "timing finds the exact size of the memory" {
  memory = each(0, 1, 2, 3, 74, 75, 76, 255, 256, 257, 1000)
  with Drive = drive_with(speech(10), Faults { memory, jitter: 256, drops: 100 }) {
    expect Reader.measure().memory == memory
  }
}

test "a memory is refused only if the lead-out is too short to empty it" {
  with Drive = drive_with([], Faults { memory: 6675 }) { expect Reader.measure().memory == 6675 }
  with Drive = drive_with([], Faults { memory: 6676 }) {
    expect Reader.measure() fails MemoryTooLarge {}
  }
}

test "no sector of a read comes from an earlier one" (memory: u8, starts: [u8; 3]) {
  with Drive = drive_with(speech(20 * 588), ruined(memory)) {
    var reader = Reader.measure(), earlier = List<Reading>()
    for start in starts {
      reading = try reader.read(start % 8, 6, top_speed)
      expect not earlier.any(other => share_a_sector(other, reading))
      earlier.push(reading)
    }
  }
}

test "an answer that comes too soon is thrown away, and the next flush is longer" {
  with Drive = drive_with(speech(20 * 588), ruined(40)) {
    var reader = Reader { memory: 0 }
    first = try reader.read(0, 10, top_speed)
    expect reader.read(0, 10, top_speed) is none
    expect reader.read(0, 10, top_speed) is none
    expect reader.read(0, 10, top_speed) is none
    expect not share_a_sector(first, try reader.read(0, 10, top_speed))
  }
}
