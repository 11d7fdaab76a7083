// How a recovery is saved, after a stopped run, beside another run and on a failing disk.
import system { FakeDisk }
import server/scenarios {
  CommandResult, check_all_or_nothing, check_concurrent, read_file, read_file_bytes, run_command,
  write_file,
}
import ./bench { drive_with }
import ./commands { counting_disc, guessed_sound, one_doubt, summary_of, with_disc, with_earlier }
import ./drive { Drive }
import ./simulator { Faults, Stretch }

test "what a stopped run left is replaced" with scenarios {
  with_disc("abcd", () => {
    write_file("out/sound.unfinished", "efgh")
    write_file("out/doubts.txt", "0-0 unconfirmed 0:00.000\n")
    expect run_command("disc out").exit_code == 0
    expect read_file("out/sound.raw") == "abcd" and read_file("out/doubts.txt") == ""
    expect read_file("out/sound.unfinished") is none
  })
}

test "a stopped run's files are replaced even by a run that verifies nothing" with scenarios {
  with_disc(counting_disc(), () => {
    write_file("out/sound.unfinished", guessed_sound())
    write_file("out/doubts.txt", one_doubt)
    expect run_command("disc out --hole 0-5999 --retries 3") == CommandResult {
      exit_code: 1,
      stdout: summary_of("5, in 0:04.582", "0 of 6000", "6000, in 1 span"),
    }

    expect read_file("out/doubts.txt") == "0-5999 unconfirmed 0:00.000\n"
    expect read_file_bytes("out/sound.raw")?.size == 24_000
    expect read_file_bytes("out/sound.unfinished") is none
  })
}

test "two runs into one folder take turns" with scenarios {
  with_disc("abcd", () => check_concurrent("disc out --memory 1", "disc out --memory 1 --hole 0-0"))
}

test "two second passes into one folder take turns" with scenarios {
  command = "disc out --improve earlier --memory 1"
  with_earlier(
    guessed_sound(),
    one_doubt,
    () => check_concurrent(command, "{command} --hole 3050-3059"),
  )
}

test "whatever fails, the sound is saved whole or not at all" with scenarios {
  with_disc("abcd", () => check_all_or_nothing("disc out --memory 1", ignored_files: [
    "out/doubts.txt",
    "out/sound.unfinished",
  ]))
}

test "whatever fails, a second pass is saved whole or not at all" with scenarios {
  with_earlier(guessed_sound(), one_doubt, () => {
    check_all_or_nothing("disc out --improve earlier --memory 1", ignored_files: [
      "out/doubts.txt",
      "out/sound.unfinished",
    ])
  })
}

// Without its list, all of a sound would pass for verified.
test "whatever fails, there's never a sound without its list"
    with Fs, Disk, FileInfo, FileControl = FakeDisk.new() {
  with Drive = drive_with([7], Faults { holes: [Stretch { first: 0, last: 0 }] }) {
    change = each(0..30)
    if each(true, false) { Disk.power_loss_after = change } else { Fs.failing_changes = [change] }
    _ = save_recovery(Folder("."), 1) catch _ {}
  }

  Disk.restart(each(0..4))
  if Fs.files.has("sound.raw") {
    expect Fs.files.get("doubts.txt") == "0-0 unconfirmed 0:00.000\n".bytes
  }
}
