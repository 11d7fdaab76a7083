import system { FakeDisk }
import tasks
import ./bench { any_damage, drive_with }

with Fs, Disk, FileInfo, FileControl = FakeDisk.new()

// Each sample says where on the disc it came from.
fn numbered(sectors: Size) -> List<Sample> {
  List.filled_by(sectors * sector_samples, at => u32(at))
}

fn wrong_positions(samples: [Sample]) -> List<Int> {
  List.filled_by(samples.size, at => at).filter(at => Int(samples[at]) != at)
}

test "a drive with no faults reads the disc, and then silence" {
  with Drive = drive_with(numbered(2), Faults {}) {
    expect drive.request(1, 2, 1) == numbered(2)[588..] + List.filled(588, u32(0))
  }
}

test "reads land all over the jitter's range, except at the start of the disc" {
  with Drive = drive_with(numbered(4), Faults { jitter: 3 }) {
    landings = List.filled_by(200, _ => Int(drive.request(2, 1, 1)[0]) - 2 * 588)
    expect Set.of(landings).keys().sorted() == [-3, -2, -1, 0, 1, 2, 3]
    for _ in 0..20 { expect drive.request(0, 1, 1) == numbered(1) }
  }
}

test "a drop moves all that follows it forward" (seed: u64) {
  with Drive = drive_with(numbered(20), Faults { seed, drops: 4500 }) {
    samples = drive.request(0, 10, 1)
    for at in 1..samples.size { expect samples[at] > samples[at - 1] }
    expect 10 <= Int(samples[5879]) - 5879 <= 10 * max_drop
  }
}

test "a hole is misread at any speed, and differently each time" {
  with Drive = drive_with(numbered(2), Faults { holes: [Stretch { first: 585, last: 592 }] }) {
    samples = drive.request(0, 2, each(1, 24))
    expect wrong_positions(samples) == [585, 586, 587, 588, 589, 590, 591, 592]
    expect drive.request(0, 2, 1) != samples
  }
}

test "a scratch is easier to read slowly" {
  faults = Faults { scratches: [Stretch { first: 0, last: 9999 }] }
  with Drive = drive_with(numbered(20), faults) {
    expect 4000 < wrong_positions(drive.request(0, 20, 24)).size < 5600
    expect 100 < wrong_positions(drive.request(0, 20, 1)).size < 300
  }
}

test "a stray error spoils one frame" {
  with Drive = drive_with(numbered(1), Faults { errors: 4500 }) {
    expect wrong_positions(drive.request(0, 1, 1)).size == frame_samples
  }
}

fn time_to_read(first_sector: Size, sectors: Size) -> Duration {
  started = Drive.clock()
  _ = drive.request(first_sector, sectors, 1)
  Drive.clock() - started
}

test "the memory repeats an answer with its mistakes, even for part of a request" {
  with Drive = drive_with(numbered(9), Faults { memory: 8, jitter: 256, errors: 4500 }) {
    first = drive.request(2, 3, 24)
    expect drive.request(2, 3, 1) == first
    expect drive.request(1, 6, 1)[588..4 * 588] == first
  }
}

test "the memory is quick, and forgets the sector that was used longest ago" {
  with Drive = drive_with(numbered(9), Faults { memory: 3 }) {
    expect time_to_read(0, 3) > 40ms
    expect time_to_read(0, 1) < 1ms
    expect time_to_read(3, 1) > 13ms
    expect time_to_read(0, 1) < 1ms
    expect time_to_read(1, 1) > 13ms
  }
}

// Each sector here meets at most two stretches. Going through them all would take minutes.
test "the time for a sector doesn't depend on damage that's elsewhere" {
  var rng = random.new(1)
  var damage = List.filled_by(100_000, at => Stretch { first: 600 * at, last: 600 * at + 5 })
  match each(0..3) {
    0 => damage.reverse()
    1 => rng.shuffle(edit damage)
    else => damage.push(Stretch { first: 0, last: 60_000_000 })
  }

  faults = if each(true, false) { Faults { holes: damage } } else { Faults { scratches: damage } }
  tasks.isolated(limits: tasks.Limits { cpu: :total(10s) }, () => {
    with Drive = drive_with([], faults) {
      for sector in 0..100_000 by 5 { expect drive.request(sector, 1, 1).size == 588 }
    }
  })
}

// A seed has to go on giving the same run, so this is a checksum of what the drive has always sent.
test "stretches that overlap, repeat or come out of order give the same answers as ever" {
  var rng = random.new(1), checksum: u32 = 0
  for _ in 0..100 {
    var holes = List<Stretch>(), scratches = List<Stretch>()
    for _ in 0..rng.below(4) { holes.extend(any_damage(edit rng, 20 * 588)) }
    for _ in 0..rng.below(20) { scratches.extend(any_damage(edit rng, 20 * 588)) }
    if scratches.first() is some(again) { scratches.push(again) }
    faults = Faults { seed: rng.next(), jitter: 256, drops: 900, errors: 900, holes, scratches }
    with Drive = drive_with(numbered(20), faults) {
      for _ in 0..3 {
        for sample in drive.request(rng.below(20), 8, 8) { checksum = checksum *% 31 +% sample }
      }
    }
  }

  expect checksum == 2_003_189_065
}
