// Gets reads that came off the disc, and not out of the drive's memory.
//
// The drive forgets what it sent longest ago. So reading enough of the lead-out, which holds
// nothing that we want, pushes the recording out of its memory.
import ./drive { Drive, Sample, Speed, sector_samples, sectors_per_second, top_speed }

// The first second of the lead-out is left for reads that run over the end of the recording.
const max_flush = drive.lead_out_sectors - sectors_per_second

// One physical read. Only a Reader can make one, and it gives each a serial number of its own.
pub type Reading {
  pub readonly serial: Size,
  pub readonly asked_start: Size,  // Where the read was meant to land, in samples.
  pub readonly samples: List<Sample>,
}

pub type Reader {
  pub readonly memory: Size,  // How many sectors the drive is thought to remember.
  pub readonly reads: Size = 0,
}

pub type MemoryTooLarge {}

// Finds the size of the drive's memory, by doubling a guess and then halving the difference.
pub fn Reader.measure() -> Reader {
  var fits = 0, too_many = 1
  while remembers(too_many) {
    if too_many > max_flush { fail MemoryTooLarge {} }
    fits = too_many
    too_many = min(2 * too_many, max_flush + 1)
  }

  while too_many - fits > 1 {
    middle = (fits + too_many) / 2
    if remembers(middle) { fits = middle } else { too_many = middle }
  }

  Reader { memory: fits }
}

// Reads this many sectors, and times whether the drive still has the first of them.
fn remembers(sectors: Size) -> Bool {
  flush(sectors)
  physical_read(lead_out_end() - sectors, 1, 1) is none
}

// Empties the drive's memory and reads. Returns none if the answer came from its memory anyway.
pub fn Reader.read(edit self, first_sector: Size, sectors: Size, speed: Speed) -> Reading? {
  claim before physical_read(_, _, _) { flush(old @memory) returned _ }
  claim never uses Drive except [flush, physical_read]
  claim physical_read.calls.size <= 1
  claim if succeeds and result is some(reading) {
    last physical_read returned answer and answer == reading.samples
  }

  claim if succeeds and result is some(reading) { old @reads < reading.serial <= @reads }
  claim @reads >= old @reads
  claim if succeeds and result is some(reading) {
    reading.asked_start == first_sector * sector_samples
      and reading.samples.size == sectors * sector_samples
  }

  flush(@memory)
  @reads += 1
  samples = physical_read(first_sector, sectors, speed) else {
    // The drive remembers more than it was measured to.
    if @memory >= max_flush { fail MemoryTooLarge {} }
    @memory = min(max(2 * @memory, sectors), max_flush)
    return none
  }

  Reading { serial: @reads, asked_start: first_sector * sector_samples, samples }
}

// Returns none if the answer came sooner than that much of the disc can pass under the laser. The
// time of a seek can hide a few sectors from memory, so this doesn't replace the flush.
fn physical_read(first_sector: Size, sectors: Size, speed: Speed) -> List<Sample>? {
  claim Drive.read.calls.size <= 1
  claim if succeeds and result is some(samples) {
    last Drive.read(first_sector, sectors, speed) returned :sound(answer) and answer == samples
  }

  // The request is all that's timed, and its time alone decides whether the answer counts.
  claim before Drive.read(_, _, _) { Drive.clock.calls.size == 1 }
  claim before Drive.clock() { Drive.read.calls.size == Drive.clock.calls.size }
  claim if succeeds {
    Drive.clock.calls.size == 2
      and Drive.clock.calls[0].result is some(asked)
      and Drive.clock.calls[1].result is some(answered)
      and (result is not none) == can_pass_laser(sectors, speed, (answered - asked).micros())
  }

  started = Drive.clock()
  samples = drive.request(first_sector, sectors, speed)
  if Drive.clock() - started < sectors * 1s / (sectors_per_second * speed) { return none }
  samples
}

// The clock counts whole microseconds, so the true time may be up to one more.
spec fn can_pass_laser(sectors: Int, speed: Int, micros: Int) -> Bool {
  (micros + 1) * sectors_per_second * speed > sectors * 1_000_000
}

// Reads the last `sectors` of the lead-out, a second at a time.
fn flush(sectors: Size) {
  claim if succeeds { sectors_requested() == sectors }

  // Each request begins where the one before ended, so no sector is counted twice.
  claim before Drive.read(first, _, _) {
    last Drive.length returned length
      and first
        == length.ceil_div(sector_samples) + drive.lead_out_sectors - sectors + sectors_requested()
  }

  end = lead_out_end()
  for first in end - sectors..end by sectors_per_second {
    _ = drive.request(first, min(end - first, sectors_per_second), top_speed)
  }
}

spec fn sectors_requested() -> Int { Drive.read.calls.sum(call => call.args.sectors) }

fn lead_out_end() -> Int {
  Drive.length().ceil_div(sector_samples) + drive.lead_out_sectors
}
