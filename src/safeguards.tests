// No run overwrites or removes the disc or an earlier recovery.
import file_details
import system { FakeDisk }
import server/scenarios {
  CommandResult, main_host, read_file, read_file_bytes, run_command, write_file,
}
import ./commands {
  counting_disc, expect_exact, expect_no_wav, expect_refused, guessed_sound, one_doubt, refusal,
  summary_of, with_disc, with_earlier, would_overwrite,
}
import ./main { with_files }

test "an earlier recovery is never overwritten" with scenarios {
  with_disc("abcd", () => {
    _ = run_command("disc out --hole 0-0")
    sound = read_file_bytes("out/sound.raw")
    write_file("other", "efgh")
    expect run_command("other out") == refusal("that folder already holds a recovery")
    expect read_file_bytes("out/sound.raw") == sound and sound?.size == 4
    expect read_file("out/doubts.txt") == "0-0 unconfirmed 0:00.000\n"
  })
}

test "an earlier list isn't overwritten after its sound has been given another name"
    with scenarios {
  with_disc("abcd", () => {
    _ = run_command("disc out --hole 0-0")
    main_host().edit_disk(disk => {
      disk.files["out/interview.raw"] =
        disk.files.swap_remove("out/sound.raw") else panic("no sound")
    })

    expect run_command("disc out") == refusal("that folder already holds a list of doubts")
    expect read_file("out/doubts.txt") == "0-0 unconfirmed 0:00.000\n"
  })
}

test "a finished recovery outlasts another run, a WAV and a second pass inside it" with scenarios {
  with_disc(counting_disc(), () => {
    expect expect_exact(counting_disc(), "--scratch 1000-4999 --memory 40").lines() == [
      "drive memory: 40 sectors",
      "reads: 9, in 0:02.916 of the drive's time",
      "verified: 6000 of 6000 samples",
      "doubtful: 0, in 0 spans",
    ]

    expect run_command("disc out --hole 0-5999") == refusal("that folder already holds a recovery")
    expect run_command("disc again --wav out/sound.raw")
      == refusal("can't save a WAV: {would_overwrite}")
    expect not main_host().edit_disk(disk => disk.is_folder("again"))
    expect run_command("disc out/next --improve out") == CommandResult {
      stdout: summary_of("1, in 0:03.569", "6000 of 6000") + "newly verified: 0\n",
    }

    for folder in ["out", "out/next"] {
      expect read_file_bytes("{folder}/sound.raw") == counting_disc()
      expect read_file("{folder}/doubts.txt") == ""
    }
  })
}

test "a recovery isn't improved in place" with scenarios {
  with_earlier(guessed_sound(), one_doubt, () => {
    expect_refused("disc earlier --improve earlier", "the recovery would overwrite the earlier one")
  })
}

test "a second pass's folder may lie inside the earlier recovery's" with scenarios {
  with_earlier(guessed_sound(), one_doubt, () => {
    expect run_command("disc earlier/next --improve earlier").exit_code == 0
    expect read_file_bytes("earlier/next/sound.raw") == counting_disc()
  })
}

test "the disc is never overwritten" with scenarios {
  path = each("out/doubts.txt", "out/sound.unfinished")
  with_files([(path, "abcd")], () => {
    expect run_command("{path} out") == refusal("the recovery would overwrite the disc")
    expect read_file(path) == "abcd"
  })
}

test "a disc that has the name of the sound isn't overwritten" with scenarios {
  with_files([("out/sound.raw", "abcd")], () => {
    expect run_command("out/sound.raw out") == refusal("that folder already holds a recovery")
    expect read_file("out/sound.raw") == "abcd"
  })
}

test "a stopped run's hidden sound is spared as a disc, and can be recovered elsewhere"
    with scenarios {
  path = "out/.sound.unfinished.6853e9481bda085b.saving~"
  with_files([(path, counting_disc())], () => {
    expect_refused("{path} out", "the recovery would overwrite the disc")
    expect run_command("{path} rescued")
      == CommandResult { stdout: summary_of("2, in 0:03.762", "6000 of 6000") }
    expect read_file_bytes("rescued/sound.raw") == counting_disc()
  })
}

// The name of the file that a save leaves if it's stopped, as the library itself chooses it.
fn hidden_name(name: Str) -> Text {
  with Fs, Disk, FileInfo, FileControl = FakeDisk.new() {
    var names = List<Text>()
    io.save_with("./{name}", _ => { names = io.list_names(".") })
    [hidden] = names else panic("a save makes one file: {names}")
    hidden
  }
}

fn make_link(target: Str, at: Str) {
  main_host().edit_disk(disk => {
    with Fs, Disk, FileInfo, FileControl = edit disk {
      file_details.make_symlink(system.any_path(target), system.any_path(at))
    }
  })
}

// Whatever a run saves, and wherever that leads, each of its inputs is put in the way in turn.
test "no save clears away the disc or an earlier recovery's file" with scenarios {
  long = "x" + "é".repeat(120)
  (options, folder, name) = each<(Text, Text, Text)>(
    ("earlier/out", "earlier/out", "sound.unfinished"),
    ("earlier/out", "earlier/out", "doubts.txt"),
    ("out --wav earlier/listen.wav", "earlier", "listen.wav"),
    ("out --wav earlier/{long}", "earlier", long),
    ("out --wav link.wav", "earlier", "linked.wav"),
  )
  hidden = "{folder}/{hidden_name(name)}"
  victim = each("disc", "earlier/sound.raw", "earlier/doubts.txt")
  with_files([], () => {
    for (path, contents) in [
      ("disc", counting_disc()),
      ("earlier/sound.raw", guessed_sound()),
      ("earlier/doubts.txt", copy one_doubt.bytes),
    ] {
      write_file(if path == victim { hidden } else { path }, contents)
    }

    make_link("/here/{hidden}", victim)
    make_link("earlier/linked.wav", "link.wav")
    before = main_host().edit_disk(disk => disk.files)
    harmed = if victim == "disc" { "the disc" } else { "the earlier one" }
    expect run_command("disc {options} --improve earlier")
      == refusal("the recovery would overwrite {harmed}")
    expect main_host().edit_disk(disk => disk.files) == before
  })
}

test "a hidden file that no save would clear is a disc like any other" with scenarios {
  (folder, name, options) = each(
    ("out", "listen.wav", ""),
    ("out", "sound.raw", ""),
    ("old", "sound.unfinished", "--wav old/listen.wav"),
    ("old", "listen.wav", "--wav listen.wav"),
    ("old", "listen.wav", "--wav out/listen.wav"),
    ("old", "listen.wav", "--wav old/listen.wav.new"),
    ("old", "listen.wav", "--wav old/listen"),
  )
  path = "{folder}/{hidden_name(name)}"
  with_files([(path, "abcd")], () => {
    result = run_command("{path} out {options}")
    expect result.exit_code == 0 and result.stderr == ""
    expect read_file(path) == "abcd"
  })
}

test "the WAV never replaces the disc, or any recovery's file" with scenarios {
  file = each(
    "disc",
    "earlier/../disc",
    "earlier/sound.raw",
    "earlier/doubts.txt",
    "out/sound.raw",
    "./out//doubts.txt",
    "out/sound.unfinished",
  )
  with_earlier(guessed_sound(), one_doubt, () => {
    expect_no_wav("disc out --wav {file} {each("", "--improve earlier")}", would_overwrite)
    expect read_file_bytes("disc") == counting_disc()
  })
}

test "the WAV doesn't replace the new recovery on a disk that ignores case" with scenarios {
  with_disc("abcd", () => {
    main_host().edit_disk(disk => { disk.ignores_case = true })
    result = run_command("disc out --wav out/{each("SOUND.RAW", "Doubts.txt")}")
    expect result.exit_code == 2
    expect result.stderr == "reread: the recovery was saved, but not its WAV: {would_overwrite}\n"
    expect read_file("out/sound.raw") == "abcd" and read_file("out/doubts.txt") == ""
  })
}
