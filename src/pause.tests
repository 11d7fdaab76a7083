import ./sounds { counting, hiss, silence, speech, tone }

test "a pause of 588 samples is found even after a drop of 256, but no shorter one is" {
  period = each(1, 2, 100, 255, 256)
  before = speech(each(0, 1, 1000))
  expect first_after_pause(before + tone(332, period) + speech(500, 2), 0) == before.size + 332
  expect first_after_pause(before + tone(331, period) + speech(500, 2), 0) is none
}

test "speech and longer loops have no pause" {
  expect first_after_pause(each(speech(6000), hiss(6000, 1), counting(), tone(6000, 257), []), 0)
    is none
}

test "the search starts where it's told to, and includes the very end" {
  sound = silence(400) + speech(256) + silence(332)
  expect first_after_pause(sound, 400) == 400
  expect first_after_pause(sound, 401) == sound.size
}
