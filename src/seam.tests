import ./drive { Sample }
import ./ledger { Span }
import ./sounds { silence, speech }

const sound = speech(3000)

// Shifted sound from `start` to `end`, apart from a gap.
fn shifted(samples: [Sample], start: Size, end: Size, gap_start: Size, gap_end: Size) -> Record {
  Record(start, samples[start..end], [
    Span { start, end, doubt: :shifted },
    Span { start: gap_start, end: gap_end, doubt: :unconfirmed },
  ])
}

fn filled(before: Record, found: Record) -> List<(Int, Int)> {
  fillings(before, found).map(run => (run.start, run.end))
}

const best = shifted(sound, 0, 3000, 1000, 1500)

test "sound that joins on both sides fills the whole gap, where reads agreed on it" {
  expect filled(best, shifted(sound, 1000, 2000, 0, 0)) == [(1000, 1500)]
  expect filled(best, shifted(sound, 500, 2000, 500, 900)) == [(1000, 1500)]
  expect filled(best, shifted(sound, 500, 2000, 1100, 1200)) == [(1000, 1100), (1200, 1500)]
}

test "sound that's off leaves seams, and none of it is given twice" {
  late = silence(50) + sound
  expect filled(best, shifted(late, 500, 2000, 500, 532)) == [(1082, 1468)]
  expect filled(best, shifted(sound[50..], 500, 2000, 500, 532)) == [(1032, 1418)]
}

test "sound that only touches its neighbors isn't known to join them" {
  expect filled(best, shifted(sound, 500, 1500, 500, 1000)) == [(1032, 1468)]
}

test "silence doesn't show that sound joins a neighbor, unless it covers all of that" {
  quiet = sound[..1500] + silence(1000) + sound[2500..]
  found = shifted(quiet, 1000, 2000, 0, 0)
  expect filled(shifted(quiet, 0, 3000, 1000, 1500), found) == [(1000, 1468)]
  expect filled(shifted(quiet, 0, 2000, 1000, 1500), found) == [(1000, 1500)]
}
