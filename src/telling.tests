import random
import ./ledger { Doubt, Span }
import ./sounds { silence, sparse, speech, tone }

test "a piece takes 16 different values, wherever it lies in silence" {
  start = each(1000..1032)
  expect first_in(Record(0, silence(start) + speech(14) + silence(1000)), 0, 3000) is none
  expect first_in(Record(0, silence(start) + speech(15) + silence(1000)), 0, 3000) == start - 17
}

// Asks of one piece just what the rule does.
fn is_plainly_telling(record: Record, at: Int) -> Bool {
  piece = record.sound[at..at + 32]
  doubts = record.doubts[at..at + 32]
  (doubts.all(doubt => doubt is none) or doubts.all(doubt => doubt == :shifted))
    and Set.of(piece).size >= 16
    and List
        .filled_by(2 * 588 + 1, distance => at - 588 + distance)
        .count(other => record.sound.slice(other, other + 32) == piece)
      == 1
}

test "the search skips no telling piece, and finds no other" {
  var rng = random.new(u64(each(0..60))), sound = List<Sample>()
  for _ in 0..4 {
    length = rng.between(1, 800)
    sound.extend(match rng.below(4) {
      0 => speech(length / 20, rng.next())
      1 => tone(length, rng.between(2, 700))
      2 => List.filled_by(length, _ => u32(rng.below(18)))
      else => sparse(length, 1000, edit rng)
    })
  }

  start = rng.below(sound.size + 1)
  listed = Span { start, end: start + rng.between(1, 200), doubt: Doubt.all[rng.below(3)] }
  record = Record(0, sound, [listed])
  var found = List<Int>()
  while first_in(record, (found.last() else -1) + 1, sound.size) is some(at) { found.push(at) }
  expect found == List
    .filled_by(max(sound.size - 31, 0), at => at)
    .filter(at => is_plainly_telling(record, at))
}
