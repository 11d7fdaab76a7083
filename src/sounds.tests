// Recordings for the tests.
import random
import ./drive { Sample }

// Stands in for speech: no stretch of it occurs twice.
pub fn speech(length: Size, seed: u64 = 1) -> List<Sample> {
  var rng = random.new(seed)
  List.filled_by(length, _ => u32.wrap(rng.next()))
}

pub fn silence(length: Size) -> List<Sample> { List.filled(length, u32(0)) }

pub fn tone(length: Size, period: Size) -> List<Sample> {
  cycle = speech(period, 99)
  List.filled_by(length, at => cycle[at % period])
}
