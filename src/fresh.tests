import system { FakeDisk }
import ./bench { drive_with }
import ./simulator { Faults, Stretch }
import ./sounds { speech }

with Fs, Disk, FileInfo, FileControl = FakeDisk.new()

// No two physical reads of this disc are alike, so a sector that comes twice came from memory.
fn ruined(memory: Size) -> Faults {
  Faults { memory, holes: [Stretch { first: 0, last: 99_999 }] }
}

fn share_a_sector(first: Reading, second: Reading) -> Bool {
  first.samples.chunks(588).any(sector => second.samples.chunks(588).has(sector))
}

test "timing finds the exact size of the memory" {
  memory = each(0, 1, 2, 3, 74, 75, 76, 255, 256, 257, 1000)
  with Drive = drive_with(speech(10), Faults { memory, jitter: 256, drops: 100 }) {
    expect Reader.measure().memory == memory
  }
}

test "a memory is refused only if the lead-out is too short to empty it" {
  with Drive = drive_with([], Faults { memory: 6675 }) { expect Reader.measure().memory == 6675 }
  with Drive = drive_with([], Faults { memory: 6676 }) {
    expect Reader.measure() fails MemoryTooLarge {}
  }
}

test "no sector of a read comes from an earlier one" (memory: u8, starts: [u8; 3]) {
  with Drive = drive_with(speech(20 * 588), ruined(memory)) {
    var reader = Reader.measure(), earlier = List<Reading>()
    for start in starts {
      reading = try reader.read(start % 8, 6, top_speed)
      expect not earlier.any(other => share_a_sector(other, reading))
      earlier.push(reading)
    }
  }
}

test "an answer that comes too soon is thrown away, and the next flush is longer" {
  with Drive = drive_with(speech(20 * 588), ruined(40)) {
    var reader = Reader { memory: 0 }
    first = try reader.read(0, 10, top_speed)
    expect reader.read(0, 10, top_speed) is none
    expect reader.read(0, 10, top_speed) is none
    expect reader.read(0, 10, top_speed) is none
    expect not share_a_sector(first, try reader.read(0, 10, top_speed))
  }
}

test "a drive that still remembers after the longest flush is refused" {
  with Drive = drive_with(speech(588), Faults { memory: 7000 }) {
    var reader = Reader { memory: 6675 }
    expect reader.read(0, 1, top_speed) is not none
    expect reader.read(0, 1, top_speed) fails MemoryTooLarge {}
  }
}

// Never has to seek, and has this many of each request's sectors in its memory.
type Seekless { remembered: Size, clock: Duration = 0s }

Seekless is Drive {
  fn length(self) -> Size { 0 }
  fn clock(self) -> Duration { @clock }

  fn read(edit self, _first_sector: Size, sectors: Size, speed: Speed) -> Drive.read {
    @clock += (sectors - @remembered) * 1s / (75 * speed) + @remembered * 70us
    :sound(List.filled(sectors * 588, u32(0)))
  }
}

test "with no seek to hide it, one sector from memory is enough to throw an answer away" {
  remembered = each(0, 1)
  with Drive = Seekless { remembered } {
    expect (physical_read(0, each(1, 85, 460), each(1, 2, 4, 8, 24)) is none) == (remembered > 0)
  }
}

// The simulator's longest seek takes as long as 28 sectors save by coming from memory.
test "an answer that begins or ends with 29 sectors from memory is thrown away" (seed: u64) {
  remembered = each(29, 42, 84)
  with Drive = drive_with([], Faults { seed, memory: 256 }) {
    _ = drive.request(each(0, 85 - remembered), remembered, top_speed)
    expect physical_read(0, 85, each(1, 24)) is none
  }
}

test "an overlap that's too short to show in the timing is flushed out" {
  overlap = each(1, 10)
  with Drive = drive_with(speech(170 * 588), ruined(each(1, 2, 75, 76, 85, 256, 6675))) {
    var reader = Reader.measure()
    first = try reader.read(0, 85, top_speed)
    expect not share_a_sector(first, try reader.read(85 - overlap, 85, top_speed))
  }
}
