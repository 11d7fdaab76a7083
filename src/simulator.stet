// The invented drive. It lands off position, drops samples, hides its errors, and answers from its
// memory whenever it can. Its time is simulated too, so a run never waits for it.
import lru { Lru }
import random
import ./damage { Damage }
import ./disc { Disc }
import ./drive { Drive, Sample, Speed, max_jitter, sector_samples, sectors_per_second }

const sectors_per_minute = 60 * sectors_per_second
const frame_samples = 6  // Samples are misread a frame at a time, as on a CD.
const max_drop = 256
const memory_time = 70us  // The time to send one sector from memory.
const seek_time = 5ms
const turn_ms = 200  // The time for one turn of the disc, at the speed of play.

pub type Jitter = Int where 0 <= it <= max_jitter

// How often something happens in a minute of sound. It happens at most once in a sector.
pub type Rate = Int where 0 <= it <= sectors_per_minute

// The samples from `first` to `last`, including both.
pub data Stretch { first: Size, last: Size } where first <= last

Stretch is Shown {
  fn text(self) -> Text { "{@first}-{@last}" }
}

pub Stretch is FromText {
  misfit = "must be two sample positions in order, as in 44100-45000"

  fn read(text: Str) -> Stretch? {
    (before, after) = text.cut('-')
    first = try Size.of(try before.parse_digits(10))
    last = try Size.of(try (try after).parse_digits(10))
    if first <= last { Stretch { first, last } } else { none }
  }
}

pub data Faults {
  seed: u64 = 0,
  memory: Size = 0,  // The drive remembers this many of the sectors that it sent last.
  jitter: Jitter = 0,
  drops: Rate = 0,
  errors: Rate = 0,
  scratches: List<Stretch> = [],  // These are easier to read slowly.
  holes: List<Stretch> = [],      // These can't be read at any speed.
}

pub type Simulator {
  disc: Disc,
  faults: Faults,
  holes: Damage,
  scratches: Damage,
  rng: random.Rng,
  memory: Lru<Int, List<Sample>>,
  clock: Duration = 0s,
  head: Size = 0,  // The next sample to pass under the laser.
}

pub fn Simulator.new(take disc: Disc, take faults: Faults) -> Simulator {
  memory = Lru.new<Int, List<Sample>>(max_entries: faults.memory, max_weight: faults.memory)
  (holes, scratches) = (Damage(faults.holes), Damage(faults.scratches))
  Simulator { disc, holes, scratches, rng: random.new(faults.seed), memory, faults }
}

pub Simulator is Drive {
  fn length(self) -> Size { @disc.length }
  fn clock(self) -> Duration { @clock }

  fn read(edit self, first_sector: Size, sectors: Size, speed: Speed) -> Drive.read {
    var samples = List<Sample>()
    samples.reserve(sectors * sector_samples)
    @clock += @rng.between(100, 300) * 1us
    var is_following = false
    for sector in first_sector..first_sector + sectors {
      if @memory.lookup(sector) is some(remembered) {
        samples.extend(remembered)
        @clock += memory_time
        is_following = false
        continue
      }

      if not is_following { @land(sector, speed) }
      is_following = true
      fresh = @read_sector(speed) catch e { return :broken(e) }
      samples.extend(fresh)
      _ = @memory.put(sector, fresh, weight: 1)
    }

    :sound(samples)
  }
}

fn Simulator.land(edit self, sector: Size, speed: Speed) {
  @clock += seek_time + @rng.below(turn_ms) * 1ms / speed
  error = if sector == 0 { 0 } else { @rng.between(-@faults.jitter, @faults.jitter) }
  @head = sector * sector_samples + error
}

// Reads a sector's worth of samples from wherever the head is.
fn Simulator.read_sector(edit self, speed: Speed) -> List<Sample> {
  dropped = if @happens(@faults.drops) { @rng.between(1, max_drop) } else { 0 }
  var samples = List<Sample>()
  @disc.copy_to(edit samples, @head, sector_samples + dropped)

  end = @head + samples.size
  for hole in @holes.within(@head, end) { misread(edit samples, @head, hole, 100, edit @rng) }
  for scratch in @scratches.within(@head, end) {
    misread(edit samples, @head, scratch, 2 * speed, edit @rng)
  }

  if @happens(@faults.errors) {
    first = @head + @rng.below(sector_samples - frame_samples)
    misread(edit samples, @head, Stretch { first, last: first + frame_samples - 1 }, 100, edit @rng)
  }

  @head += samples.size
  @clock += 1_000_000.ceil_div(sectors_per_second * speed) * 1us
  if dropped > 0 {
    at = @rng.below(sector_samples)
    samples.remove_range(at, at + dropped)
  }

  samples
}

fn Simulator.happens(edit self, rate: Rate) -> Bool { @rng.below(sectors_per_minute) < rate }

// Spoils `percent` of the damaged frames among `samples`, which begin at `start` on the disc. The
// drive hides each error by holding the level of the sample before, with a little noise.
fn misread(
  edit samples: [Sample],
  start: Size,
  damage: Stretch,
  percent: Int,
  edit rng: random.Rng,
) {
  low_bits: u32 = 0x00ff_00ff
  end = min(damage.last + 1 - start, samples.size)
  for frame in max(damage.first - start, 0)..end by frame_samples {
    if rng.below(100) >= percent { continue }
    for at in frame..min(frame + frame_samples, end) {
      held = samples[max(at - 1, 0)]
      samples[at] = (held & ~low_bits) | (u32.wrap(rng.next()) & low_bits)
    }
  }
}
