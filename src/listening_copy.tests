// --wav, through the whole command. What it mustn't replace is in safeguards.tests.
import server/scenarios {
  CommandResult, check_concurrent, main_host, read_file, read_file_bytes, run_command, write_file,
}
import ./commands {
  Holes, counting_disc, counting_wav, expect_exact, expect_no_wav, expect_refused, guessed_sound,
  no_match, old_copy, one_doubt, refusal, summary_of, with_disc, with_earlier,
}
import ./drive
import ./sounds { speech }

test "--wav saves a header and the disc's own sound" with scenarios {
  with_disc(counting_disc(), () => {
    expect run_command("disc out --wav listen.wav")
      == CommandResult { stdout: summary_of("2, in 0:03.762", "6000 of 6000") }
    expect read_file_bytes("listen.wav") == counting_wav()
    expect run_command("listen.wav again")
      == CommandResult { stdout: summary_of("2, in 0:03.762", "6011 of 6011") }
  })
}

test "each pass renews the WAV, doubtful samples and all" with scenarios {
  with_disc(counting_disc(), () => {
    write_file("copies/listen.wav", old_copy)
    expect run_command("disc first --hole 3000-3099 --wav copies/listen.wav") == CommandResult {
      exit_code: 1,
      stdout: summary_of("18, in 0:10.876", "5856 of 6000", "144, in 1 span"),
    }

    holed = read_file_bytes("first/sound.raw") else panic("no sound was saved")
    expect holed != counting_disc() and read_file_bytes("copies/listen.wav") == counting_wav(holed)
    expect run_command("disc second --improve first --wav copies/listen.wav") == CommandResult {
      stdout: summary_of("2, in 0:03.762", "6000 of 6000") + "newly verified: 144\n",
    }

    expect read_file_bytes("copies/listen.wav") == counting_wav()
  })
}

test "an empty disc's WAV is a header alone, and may lie in the new folder" with scenarios {
  with_disc("", () => {
    expect run_command("disc out --wav out/listen.wav")
      == CommandResult { stdout: summary_of("0, in 0:03.379", "0 of 0") }
    expect read_file_bytes("out/listen.wav")
      == concat(["RIFF$\0\0\0", counting_wav()[8..40], "\0\0\0\0"])
  })
}

test "--wav changes nothing else, and has the recovery's samples" (holes: Holes, seed: u8)
    with scenarios {
  damage = holes.map(((first, extra)) => " --hole {first}-{Int(first) + extra}").join("")
  options = "--memory 2 --retries 1 --seed {seed}{damage}"
  with_disc(drive.to_bytes(speech(45_000)), () => {
    expect run_command("disc out --wav listen.wav {options}") == run_command("disc plain {options}")
    sound = read_file_bytes("plain/sound.raw") else panic("no sound was saved")
    expect read_file_bytes("out/sound.raw") == sound
    expect read_file("out/doubts.txt") == read_file("plain/doubts.txt")
    expect read_file_bytes("listen.wav") is some(wav) and wav[44..] == sound
  })
}

test "the WAV may lie beside a recovery, or have a name like one's" with scenarios {
  file = each("earlier/listen.wav", "sound.raw", "out/sound.raw.wav", "disc.wav")
  with_earlier(guessed_sound(), one_doubt, () => {
    _ = expect_exact(counting_disc(), "--improve earlier --wav {file}")
    expect read_file_bytes(file) == counting_wav()
  })
}

test "the WAV may lie in any folder that's made for the recovery" with scenarios {
  (folder, file) = each(
    ("out/", "./out/listen.wav"),
    ("out", "/here/out/listen.wav"),
    ("out/pass", "out/pass/listen.wav"),
    ("out/pass", "out/listen.wav"),
  )
  with_disc(counting_disc(), () => {
    expect run_command("disc {folder} --wav {file}").exit_code == 0
    expect read_file_bytes(file) == counting_wav()
  })
}

test "a WAV is refused if it would be a folder, or its own folder is missing" with scenarios {
  (file, reason) = each(
    ("missing/listen.wav", "no such file or folder"),
    ("out/pass/deeper/listen.wav", "no such file or folder"),
    ("out/passes/listen.wav", "no such file or folder"),
    ("ou/listen.wav", "no such file or folder"),
    ("copies/listen.wav/listen.wav", "it isn't a folder"),
    ("copies", "it's a folder"),
    ("out/pass", "it's a folder"),
    ("out", "it's a folder"),
  )
  with_disc(counting_disc(), () => {
    write_file("copies/listen.wav", old_copy)
    expect_no_wav("disc out/pass --wav {file}", "\"{file}\": {reason}")
    expect read_file("copies/listen.wav") == old_copy
  })
}

test "a run that's refused leaves the old WAV" with scenarios {
  sound = guessed_sound()[..4 * 2950] + "xxxx".bytes + guessed_sound()[4 * 2951..]
  (arguments, message) = each(
    ("out --improve earlier", "{no_match} at sample 2950"),
    ("out --memory 7000", "the drive's memory is too large to empty"),
    ("earlier", "that folder already holds a recovery"),
  )
  with_earlier(sound, one_doubt, () => {
    write_file("listen.wav", old_copy)
    expect_refused("disc {arguments} --wav listen.wav", message)
    expect read_file("listen.wav") == old_copy
  })
}

test "whatever fails, the WAV is the old file, or the whole of a saved recovery" with scenarios {
  with_earlier(guessed_sound(), one_doubt, () => {
    write_file("listen.wav", old_copy)
    command = "disc out --memory 1 --wav listen.wav {each("", "--improve earlier")}"
    var exit_code = -1
    simulate(() => { exit_code = run_command(command).exit_code })
    if exit_code == 0 or read_file_bytes("listen.wav") != old_copy.bytes {
      expect read_file_bytes("listen.wav") == counting_wav()
      expect read_file_bytes("out/sound.raw") == counting_disc()
    }
  })
}

test "a recovery is kept if there's no room left for its WAV" with scenarios {
  with_disc(counting_disc(), () => {
    write_file("listen.wav", old_copy)
    main_host().edit_disk(disk => { disk.free_bytes = 36_000 })
    expect run_command("disc out --wav listen.wav") == CommandResult {
      ..refusal("the recovery was saved, but not its WAV: \"listen.wav\": the disk is full"),
      stdout: summary_of("2, in 0:03.762", "6000 of 6000"),
    }

    expect read_file("listen.wav") == old_copy
    expect read_file_bytes("out/sound.raw") == counting_disc() and read_file("out/doubts.txt") == ""

    main_host().edit_disk(disk => { disk.free_bytes = 1_000_000 })
    expect run_command("disc again --improve out --wav listen.wav").exit_code == 0
    expect read_file_bytes("listen.wav") == counting_wav()
  })
}

test "of two runs at once, one's WAV is left whole" with scenarios {
  (folder, file) = each(("other", "listen.wav"), ("out", "listen.wav"), ("out", "out/listen.wav"))
  with_disc(
    "abcd",
    () => check_concurrent(
      "disc out --memory 1 --wav {file}",
      "disc {folder} --memory 1 --hole 0-0 --wav {file}",
    ),
  )
}
