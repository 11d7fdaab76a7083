import system { FakeDisk }
import ./bench { new_reader, reading_of }
import ./sounds { silence, speech, tone }

with Fs, Disk, FileInfo, FileControl = FakeDisk.new()

const sound = speech(12 * 588)

fn pool_of(reads: [List<Sample>]) -> Pool {
  var reader = new_reader(), pool = Pool()
  for samples in reads { pool.add(reading_of(edit reader, samples), none) }
  pool
}

fn spoiled(at: Size) -> List<Sample> {
  var samples = copy sound
  samples[at] ^= 1
  samples
}

fn dropping(at: Size, count: Size) -> List<Sample> {
  sound[..at] + sound[at + count..] + silence(count)
}

test "one read isn't an agreement, even if it's added twice" {
  var reader = new_reader(), pool = Pool()
  reading = reading_of(edit reader, sound)
  for _ in 0..2 { pool.add(reading, none) }
  expect pool.agreement(0, sound.size, [], 2) is none

  pool.add(reading_of(edit reader, sound), none)
  expect pool.agreement(0, sound.size, [], 3) is none
}

test "the longest agreement wins, less its margin" {
  pool = pool_of([spoiled(900), spoiled(100), spoiled(500)])
  expect pool.agreement(0, sound.size, [], 2)?.end == 500 - margin
  expect pool.agreement(0, sound.size, [], 3)?.end == 100 - margin
  expect pool_of([sound, sound]).agreement(0, sound.size, [], 3) is none
  expect pool.agreement(0, 300, [], 2)?.end == 300
}

test "two reads go on past others' mistakes, unless two of those are at one sample" {
  apart = pool_of([sound, sound, spoiled(500), spoiled(501)])
  expect apart.agreement(0, sound.size, [], 2)?.end == sound.size - margin
  together = pool_of([sound, sound, spoiled(500), spoiled(500)])
  expect together.agreement(0, sound.size, [], 2)?.end == 500 - margin
}

test "a read that slipped into silence isn't the third for two that lost the last of a sound" {
  whole = sound[..1000] + silence(764)
  cut = sound[..950] + silence(814)
  slipped = sound[..500] + sound[600..1000] + silence(864)
  expect pool_of([cut, cut, slipped, whole, whole]).agreement(0, 1700, [], 2)?.end == 950 - margin
}

test "two reads that slipped by the same amount don't carry on the sound" {
  pool = pool_of([dropping(100, 7), dropping(200, 7)])
  expect pool.agreement(300, sound.size, sound[268..300], 2) is none
}

test "a later anchor brings back a read that dropped samples" {
  var pool = pool_of([sound, dropping(100, 7)])
  expect pool.agreement(3000, sound.size, sound[2968..3000], 2) is none
  pool.realign(try Anchor.at(sound, 0, 1500))
  expect pool.agreement(3000, sound.size, sound[2968..3000], 2)?.end == sound.size - margin
}

test "reads that landed in different places are joined by an anchor" {
  var reader = new_reader(), pool = Pool()
  for landing in [588 - 200, 588 + 31] {
    pool.add(reading_of(edit reader, sound[landing..][..10 * 588], 1), none)
  }

  expect pool.agreement(2000, sound.size, [], 2) is none
  expect pool.best_guess(2000, 2010) == sound[2031..2041]
  pool.realign(try Anchor.at(sound, 0, 1500))
  expect pool.agreement(2000, sound.size, [], 2)?.end == 11 * 588 - 200 - margin
  expect pool.best_guess(2000, 2010) == sound[2000..2010]
}

// A read that has noise of its own in 1000..2000, and drops some of it.
fn through_hole(seed: u64, dropped: Size) -> List<Sample> {
  sound[..1000] + speech(1000 - dropped, seed) + sound[2000..] + silence(dropped)
}

test "the far side of a hole is placed by the reads that dropped nothing" {
  slipped = [through_hole(2, 40), through_hole(3, 40), through_hole(4, 40)]
  whole = [through_hole(5, 0), through_hole(6, 0), through_hole(7, 0)]
  expect pool_of(whole[..] + slipped).across_damage(992, 4000) == whole[2][992..2032]
  expect pool_of(whole[..each(1, 2)] + slipped).across_damage(992, 4000) is none
}

test "two reads aren't enough to place the far side of a hole" {
  expect pool_of([through_hole(2, 0), through_hole(3, 0)]).across_damage(992, 4000) is none
}

test "silence isn't the far side of a hole" {
  reads = [2, 3, 4].map(seed => speech(588, u64(seed)) + silence(6 * 588))
  expect pool_of(reads).across_damage(0, 3000) is none
}

test "reads that slipped in silence can't rejoin on it, and outvote a click" {
  pool = pool_of([800, 900, 1000].map(at => silence(at) + [1] + silence(1763 - at)))
  expect pool.agreement(950, 1700, silence(950), 2) is none
}

test "a read that had an error in silence counts again for the sound after it" {
  clean = silence(1000) + speech(764)
  pool = pool_of([clean, [u32(1)][..] + clean[1..]])
  expect pool.agreement(500, 900, silence(500), 2) is none
  expect pool.agreement(500, 1700, silence(500), 2)?.end == 1700
}

// A tone of period 400, in a read where damage has spoiled all but 1000..1100.
fn glimpse(seed: u64) -> List<Sample> {
  speech(1000, seed) + tone(1100, 400)[1000..] + speech(1252, seed + 10)
}

test "a piece isn't the far side of a hole if any read shows that it repeats" {
  reads = [glimpse(2), glimpse(3), glimpse(4)]
  expect pool_of(reads).across_damage(0, 1500)?.size == 1032
  expect pool_of([tone(2352, 400)][..] + reads).across_damage(0, 1500) is none
}

test "a piece that any read shows to repeat doesn't bring back reads that may have slipped" {
  // The piece is either in the context, or in what the reads go on to agree on.
  position = each(1040, 1090)
  context = tone(position, 400)
  reads = [glimpse(2), glimpse(3)]
  expect pool_of(reads).agreement(position, 1500, context, 2)?.end == 1100 - margin

  var witness = tone(2352, 400)
  witness[position] ^= 1  // It shows the repeats, but takes no part in the agreement.
  expect pool_of([witness][..] + reads).agreement(position, 1500, context, 2) is none
}

test "a read that has a hole's far side both earlier and later still counts against it" {
  recording = speech(1000) + tone(2528, 620)
  slipped = [2, 3, 4].map(seed => speech(1700, u64(seed)) + recording[1740..] + silence(40))
  expect pool_of(slipped).across_damage(1696, 3000) is not none
  expect pool_of([recording][..] + slipped).across_damage(1696, 3000) is none
}

// Reads that were asked for past the start of the disc, with no anchor to line them up.
fn lost_pool_of(reads: [List<Sample>]) -> Pool {
  var reader = new_reader(), pool = Pool()
  for samples in reads { pool.add(reading_of(edit reader, samples, 1), none) }
  pool
}

test "starting again takes two reads of all the sound around the anchor" {
  alone = lost_pool_of([sound])
  proposed = try alone.first_anchor(3588, 4000)
  expect alone.bear_out(proposed) is none
  expect lost_pool_of([sound, sound]).bear_out(proposed) == proposed

  // The anchor is at 3000 in the read, and either read may be the one that hides a repeat.
  expect lost_pool_of([spoiled(each(3000 - 1176, 3031 + 1176)), sound]).bear_out(proposed) is none
}

test "starting again puts the anchor where the later of two reads has it" {
  reads = [sound, dropping(100, 40)]
  pool = lost_pool_of(if each(true, false) { reads } else { reads.reversed() })
  anchor = try pool.bear_out(try pool.first_anchor(3588, 4000))
  expect sound[anchor.position - 588..].starts_with(anchor.piece)
}

test "a guess comes from the newest read, even if an older one was lined up later" {
  var reader = new_reader(), pool = Pool()
  anchor = try Anchor.at(sound, 0, 1500)
  pool.add(reading_of(edit reader, spoiled(1510)), anchor)
  pool.add(reading_of(edit reader, sound), anchor)
  pool.realign(try Anchor.at(sound, 0, 3000))
  expect pool.aligned.size == 2
  expect pool.best_guess(1500, 1520) == sound[1500..1520]
}
