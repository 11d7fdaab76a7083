// These tests run the real main on a simulated machine.
import server/scenarios { CommandResult, read_file_bytes, run_command, write_file }
import ./sounds { speech }

fn with_disc(contents: [u8], scene: fn()) {
  scenarios.run(main, autostart: false, files: [("disc", contents)], scene)
}

fn refusal(message: Str) -> CommandResult {
  CommandResult { exit_code: 2, stderr: "reread: {message}\n" }
}

test "a disc of any length is recovered whole" with scenarios {
  contents = drive.to_bytes(speech(each(0, 1, 588, 44_100, 50_001)))
  with_disc(contents, () => {
    expect run_command("disc out").exit_code == 0
    expect read_file_bytes("out/sound.raw") == contents
  })
}

test "an earlier recovery is never overwritten" with scenarios {
  with_disc("abcd", () => {
    _ = run_command("disc out")
    write_file("other", "efgh")
    expect run_command("other out") == refusal("out already holds a recovery")
    expect read_file_bytes("out/sound.raw") == "abcd".bytes
  })
}

test "what isn't a disc is refused" with scenarios {
  with_disc("abcde", () => {
    expect run_command("disc out") == refusal("the disc's size isn't a multiple of 4 bytes")
    expect run_command("lost out") == refusal("\"lost\": no such file or folder")
  })
}
