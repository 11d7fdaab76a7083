// Recordings for the tests.
import random
import ./drive { Sample }

// Stands in for speech: no stretch of it occurs twice.
pub fn speech(length: Size, seed: u64 = 1) -> List<Sample> {
  var rng = random.new(seed)
  List.filled_by(length, _ => u32.wrap(rng.next()))
}

pub fn silence(length: Size) -> List<Sample> { List.filled(length, u32(0)) }

pub fn tone(length: Size, period: Size) -> List<Sample> {
  cycle = speech(period, 99)
  List.filled_by(length, at => cycle[at % period])
}

// A quiet room in mono, where neighboring samples are often equal.
pub fn hiss(length: Size, seed: u64) -> List<Sample> {
  var rng = random.new(seed)
  List.filled_by(length, _ => u32(rng.below(3) * 0x1_0001))
}

// Silence with the same click here and there.
pub fn clicks(length: Size, seed: u64) -> List<Sample> {
  var rng = random.new(seed)
  List.filled_by(length, _ => u32(Int(rng.below(1500) == 0)))
}

// Sound with this many different values, as when it's quiet or clipped. One is far the commonest.
pub fn sparse(length: Size, values: Size, edit rng: random.Rng) -> List<Sample> {
  rarity = rng.between(1, 20)
  List.filled_by(length, _ => if rng.below(rarity) == 0 { u32(rng.below(values)) } else { 0 })
}

// The text "000000010002…5999", in which each number is one sample.
pub fn counting(length: Size = 6000) -> List<Sample> {
  List.filled_by(length, at => at.zero_pad(4).bytes.le32(0) else panic("it has four digits"))
}

// The text "aaaaaaab…", in which each four letters are one sample, and none comes twice.
pub fn lettering(length: Size, first: u8 = 'a') -> List<Sample> {
  List.filled_by(length, at => {
    letters = [3, 2, 1, 0].map(place => first + u8(at / 26.pow(place) % 26))
    letters.le32(0) else panic("it has four letters")
  })
}

// Lengths of every order of size, from one sample to several seconds.
pub fn any_length(edit rng: random.Rng) -> Size { 1 + rng.below(1 << rng.between(4, 18)) }

pub fn any_recording(edit rng: random.Rng) -> List<Sample> {
  var recording = List<Sample>()
  for _ in 0..rng.between(1, 8) {
    length = any_length(edit rng)
    recording.extend(match rng.below(5) {
      0 => speech(length, rng.next())
      1 => hiss(length, rng.next())
      2 => clicks(length, rng.next())
      3 => tone(length, rng.between(2, 1500))
      else => silence(length)
    })
  }

  recording
}
