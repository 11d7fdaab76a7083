// A second pass through the whole command: what it mends, and then what it refuses.
import server/scenarios { main_host, read_file, read_file_bytes, run_command, write_file }
import ./commands {
  counting_disc, expect_exact, expect_refused, guessed_sound, no_match, old_copy, one_doubt,
  refusal, with_disc, with_earlier,
}
import ./drive { Sample }
import ./sounds { counting, lettering, speech }

test "a second pass verifies what was listed, and keeps what it can't read now" with scenarios {
  with_earlier(guessed_sound(), one_doubt, () => {
    summary = expect_exact(counting_disc(), "--improve earlier --hole 5000-5099")
    expect summary.lines()[2..]
      == ["verified: 6000 of 6000 samples", "doubtful: 0, in 0 spans", "newly verified: 148"]
  })
}

test "what's still unreadable keeps its guess, and can be improved in turn" with scenarios {
  with_earlier(guessed_sound(), one_doubt, () => {
    expect run_command("disc partly --improve earlier --hole 3050-3059").exit_code == 1
    expect read_file("partly/doubts.txt") == "3042-3097 unconfirmed 0:00.068\n"
    expect read_file_bytes("partly/sound.raw")
      == counting_disc()[..4 * 3042] + "????".repeat(56).bytes + counting_disc()[4 * 3098..]
    expect expect_exact(counting_disc(), "--improve partly").lines()[4] == "newly verified: 56"
  })
}

test "shifted sound is verified in its true place once the position reaches it" with scenarios {
  sound = guessed_sound()[..4 * 3140] + counting_disc()[4 * 3090..4 * 5950]
  with_earlier(sound, "{one_doubt}3140-5999 shifted 0:00.071\n", () => {
    expect expect_exact(counting_disc(), "--improve earlier").lines()[4] == "newly verified: 3008"
  })
}

test "a hole in shifted sound is mended in line with it" with scenarios {
  contents = "a".repeat(4 * 308_700).bytes + drive.to_bytes(counting(10_000))
  with_disc(contents, () => {
    first = run_command("disc earlier --hole 313700-313799")
    expect first.exit_code == 1
      and first.stdout.lines() == [
        "drive memory: 256 sectors",
        "reads: 40, in 0:29.287 of the drive's time",
        "verified: 220500 of 318700 samples",
        "doubtful: 98200, in 4 spans",
      ]

    expect run_command("disc out --improve earlier --seed 1").exit_code == 1
    expect read_file("out/doubts.txt")
      == "220500-308727 unanchored 0:05.000\n308728-318699 shifted 0:07.000\n"
    sound = read_file_bytes("out/sound.raw") else panic("no sound was saved")
    expect sound[4 * 308_728..] == contents[4 * 308_708..4 * 318_680]
  })
}

test "a list whose spans overlap is refused" with scenarios {
  with_earlier(guessed_sound(), "{one_doubt}3139-3200 unconfirmed 0:00.071\n", () => {
    expect_refused(
      "disc out --improve earlier",
      "line 2 of the earlier list is out of order, or overlaps the one before",
    )
  })
}

test "a recovery that lacks its sound or its list is refused, and left as it is" with scenarios {
  (present, missing) = each(("doubts.txt", "sound.raw"), ("sound.raw", "doubts.txt"))
  with_disc("abcd", () => {
    write_file("earlier/{present}", "abcd")
    write_file("earlier/sound.unfinished", "abcd")
    expect_refused(
      "disc {each("out", "earlier")} --improve earlier",
      "\"earlier/{missing}\": no such file or folder",
    )
    expect read_file("earlier/{present}") == "abcd"
    expect read_file("earlier/sound.unfinished") == "abcd"
  })
}

test "a recovery isn't taken for its own disc, though a copy of its sound is" with scenarios {
  with_earlier(guessed_sound(), one_doubt, () => {
    expect run_command(
      "{each("./", "earlier/../", "/here/")}earlier/sound.raw out --improve earlier"
    ) == refusal("the disc is the earlier recovery's own sound")
    expect not main_host().edit_disk(disk => disk.is_folder("out"))

    write_file("disc", guessed_sound())
    _ = expect_exact(guessed_sound(), "--improve earlier")
  })
}

test "a disc with other samples or of another length is refused" with scenarios {
  with_earlier(guessed_sound(), one_doubt, () => {
    write_file("letters", counting_disc().map(digit => digit - '0' + 'a'))
    expect_refused("letters out --improve earlier", "{no_match} at sample 0")
    write_file("short", counting_disc()[4..])
    expect_refused("short out --improve earlier", "{no_match}: their lengths differ")
  })
}

test "a disc that differs in a single verified sample is refused" with scenarios {
  sound = guessed_sound()[..4 * 2950] + "xxxx".bytes + guessed_sound()[4 * 2951..]
  with_earlier(sound, one_doubt, () => {
    expect_refused("disc out --improve earlier", "{no_match} at sample 2950")
  })
}

const unrecognized =
  "the disc doesn't match the earlier recovery: no read holds a telling piece of it"

test "a recovery with no doubts is copied, but only for its own disc" with scenarios {
  with_earlier(counting_disc(), "", () => {
    write_file("other", drive.to_bytes(speech(6000)))
    expect_refused("other out --improve earlier", unrecognized)
    summary = expect_exact(counting_disc(), "--improve earlier").lines()
    expect summary[1].starts_with("reads: 1,") and summary[4] == "newly verified: 0"
  })
}

// Near-silence, with a click at each of these samples.
fn quiet_moment(length: Size, clicks: [Int]) -> List<u8> {
  List.filled_by(length, at => if clicks.has(at) { "/./." } else { "...." }).join("").into_bytes()
}

const all_shifted = "0-999 unconfirmed 0:00.000\n1000-5999 shifted 0:00.022\n"

test "another disc is refused, though both have a near-silent moment" with scenarios {
  contents = counting_disc()[..4 * 4500] + quiet_moment(1500, [300, 900])
  with_earlier("????".repeat(1000).bytes + contents[4 * 960..4 * 5960], all_shifted, () => {
    write_file("other", drive.to_bytes(lettering(4500)) + quiet_moment(1500, [310, 1200]))
    write_file("listen.wav", old_copy)
    expect_refused("other out --improve earlier --wav listen.wav", unrecognized)
    expect read_file("listen.wav") == old_copy

    write_file("disc", contents)
    _ = expect_exact(contents, "--improve earlier")
  })
}

// From the sample `at`, the sound is clipped, dips for 14 samples, and is clipped again.
fn clipped_at(sound: [Sample], at: Size) -> List<u8> {
  dip = "ABCDEFGHIJKLMN".chars.map(letter => "{letter}".repeat(4)).join("")
  peak = "~~~~".repeat(100)
  concat([drive.to_bytes(sound[..at]), peak, dip, peak, drive.to_bytes(sound[at + 214..])])
}

test "another disc is refused, though both were recorded too loud" with scenarios {
  sound = "????".repeat(1000).bytes + clipped_at(counting(), 3000)[4 * 1000..]
  with_earlier(sound, all_shifted, () => {
    write_file("other", clipped_at(lettering(6000), 3020))
    expect_refused("other out --improve earlier", unrecognized)
  })
}

test "another disc is refused, though both open with the same announcement" with scenarios {
  contents = drive.to_bytes(counting(3000) + lettering(85_200))
  sound = contents[..4 * 3000] + "????".repeat(37_000).bytes + contents[4 * 39_900..4 * 88_100]
  with_earlier(sound, "3000-39999 unconfirmed 0:00.068\n40000-88199 shifted 0:00.907\n", () => {
    write_file("other", drive.to_bytes(counting(3000) + lettering(85_200, 'A')))
    expect_refused(
      "other out --improve earlier",
      "{no_match}: no read holds its shifted second at sample 44100",
    )

    write_file("disc", contents)
    _ = expect_exact(contents, "--improve earlier")
  })
}
