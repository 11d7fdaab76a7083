// Works through the disc a region at a time, rereading each until its samples are agreed on or its
// retries are spent. Only one region's reads are held at once.
import ./anchor { Anchor, anchor_samples, clear_radius }
import ./drive { Drive, Sample, Speed, sector_samples, sectors_per_second, top_speed }
import ./fresh { Reader }
import ./ledger { Doubt, Ledger, Span }
import ./pool { Pool }

const region_samples = sectors_per_second * sector_samples

// A read covers this many extra sectors before and after what it's for. Wherever it lands, that
// leaves room to search for an anchor, and to choose one for the next region.
const lead_sectors = 3
const overhang_sectors = 6

// Each retry of a region is one step slower, and each region that needs none is one step faster.
const speeds: [Speed; 5] = [top_speed, 8, 4, 2, 1]

// Every read of a region is held until it's done, so the limit is what keeps the window small.
pub type Retries = Int where 1 <= it <= 64

pub type Recovery {
  length: Size,
  retries: Retries,
  pub readonly reader: Reader,
  ledger: Ledger,
  slowness: Size = 0,          // A position in `speeds`.
  context: List<Sample> = [],  // The last few samples that went into the ledger.
  anchor: Anchor? = none,      // Until there's one, reads begin at the start of the disc.
  // Anchors are chosen from this unbroken run of agreed sound. It may reach a little further than
  // the ledger does, since reads go on past their region.
  known: List<Sample> = [],
  known_start: Int = 0,
}

// What one region adds to the output. A span is given out once its end is known.
pub data Progress { sound: List<Sample>, spans: List<Span> }

pub fn Recovery.start(retries: Retries) -> Recovery {
  Recovery { length: Drive.length(), retries, reader: Reader.measure(), ledger: Ledger() }
}

// Recovers the next region, or returns none after the last.
pub fn Recovery.next_region(edit self) -> Progress? {
  claim Reader.read.calls.size <= old @retries + 2

  if @ledger.done >= @length { return none }
  @recover_until(min((@ledger.done + 1).round_up(region_samples), @length))
  Progress { sound: @ledger.take_sound(), spans: @ledger.take_spans(@ledger.done == @length) }
}

fn Recovery.recover_until(edit self, end: Size) {
  var pool = Pool()
  for attempt in 0..@retries + 2 {
    is_retry = attempt >= 2
    if is_retry { @slowness = min(@slowness + 1, speeds.size - 1) }

    first_sector = max(@reach_back() / sector_samples - lead_sectors, 0)
    sectors = end.ceil_div(sector_samples) + overhang_sectors - first_sector
    reading = @reader.read(first_sector, sectors, speeds[@slowness]) else continue
    pool.add(reading, @anchor)
    @advance(edit pool, end)

    if @ledger.done >= end {
      if not is_retry { @slowness = max(@slowness - 1, 0) }
      return
    }
  }

  @give_up(edit pool, end)
}

// Lists what the reads never agreed on, and still confirms whatever lies between those spans.
fn Recovery.give_up(edit self, edit pool: Pool, end: Size) {
  while @ledger.done < end {
    damaged = pool.across_damage(@ledger.done, end, 2) else {
      @guess(pool.best_guess(@ledger.done, end), :unconfirmed)
      return
    }

    @guess(damaged, :unconfirmed)
    @advance(edit pool, end)
  }
}

// The earliest position that a read has to include.
fn Recovery.reach_back(self) -> Int { min(@anchor?.position else 0, @ledger.done) }

// Confirms all that the pool agrees on, up to `end`, and moves the anchor along behind.
fn Recovery.advance(edit self, edit pool: Pool, end: Size) {
  loop {
    while @ledger.done < end and @confirm_next(pool, end) {}

    earliest = (@anchor?.position else 0) + 1
    newer = Anchor.last_in(@known, @known_start, earliest)
    @forget_known_before(@ledger.done - 3 * clear_radius)
    anchor = newer else return
    if @ledger.done < end { pool.realign(anchor) }
    @anchor = anchor
  }
}

// Returns false if the reads don't agree on the next sample.
fn Recovery.confirm_next(edit self, pool: Pool, end: Size) -> Bool {
  from = @ledger.done
  agreement = pool.agreement(from, @context, 2) else return false
  @ledger.confirm(agreement.first, agreement.second, min(agreement.end, end))
  @add_context(agreement.first.between(from, @ledger.done))
  @known.truncate(from - @known_start)
  @known.extend(agreement.first.between(from, agreement.end))
  true
}

fn Recovery.guess(edit self, samples: [Sample], doubt: Doubt) {
  @ledger.guess(samples, doubt)
  @add_context(samples)
  @known.clear()
  @known_start = @ledger.done
}

fn Recovery.add_context(edit self, samples: [Sample]) {
  @context.extend(samples.last_items(anchor_samples))
  @context.remove_range(0, max(@context.size - anchor_samples, 0))
}

fn Recovery.forget_known_before(edit self, position: Int) {
  if position <= @known_start { return }
  @known.remove_range(0, position - @known_start)
  @known_start = position
}
