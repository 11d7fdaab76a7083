// Helpers for the tests that run the whole command on a simulated machine.
import codec
import server/scenarios {
  CommandResult, main_host, read_file, read_file_bytes, run_command, write_file,
}
import ./drive
import ./main { with_files }
import ./sounds { counting }

pub fn with_disc(contents: [u8], scene: fn()) { with_files([("disc", contents)], scene) }

// Also checks that the scene leaves the earlier recovery as it was.
pub fn with_earlier(sound: [u8], doubts: Str, scene: fn()) {
  with_disc(counting_disc(), () => {
    write_file("earlier/sound.raw", sound)
    write_file("earlier/doubts.txt", doubts)
    scene()
    expect read_file_bytes("earlier/sound.raw") == sound
    expect read_file("earlier/doubts.txt") == doubts
  })
}

// The counting disc, with `pause` put in at sample 3000.
pub fn counting_disc(pause: [u8] = []) -> List<u8> {
  drive.to_bytes(counting()[..3000]) + pause + drive.to_bytes(counting()[3000..])
}

// A recovery of the counting disc that has only guesses for 148 samples.
pub const one_doubt = "2992-3139 unconfirmed 0:00.067\n"

pub fn guessed_sound() -> List<u8> {
  counting_disc()[..4 * 2992] + "????".repeat(148).bytes + counting_disc()[4 * 3140..]
}

pub type Holes = List<(u16, u8)> where it.size <= 6

pub const old_copy = "an older listening copy\n"

// The WAV header for the counting disc, spelled out by hand, and then the sound.
pub fn counting_wav(sound: [u8] = counting_disc()) -> List<u8> {
  hex = "52494646 e45d0000 57415645 666d7420 10000000 01000200 44ac0000 10b10200 04001000"
    + " 64617461 c05d0000"
  (codec.from_hex(hex.replace(" ", "")) else panic("it's hex")) + sound
}

pub fn summary_of(reads: Str, verified: Str, doubtful: Str = "0, in 0 spans") -> Text {
  "drive memory: 256 sectors\nreads: {reads} of the drive's time\n"
    + "verified: {verified} samples\ndoubtful: {doubtful}\n"
}

pub fn refusal(message: Str) -> CommandResult {
  CommandResult { exit_code: 2, stderr: "reread: {message}\n" }
}

pub const no_match = "the disc doesn't match the earlier recovery"

pub const would_overwrite = "it would overwrite the disc, or a recovery's file"

// Returns the summary of a run that has to verify the whole disc.
pub fn expect_exact(contents: [u8], options: Str) -> Text {
  result = run_command("disc out {options}")
  expect result.exit_code == 0
  expect read_file("out/doubts.txt") == ""
  expect read_file_bytes("out/sound.raw")?.common_prefix(contents).size == contents.size
  expect read_file_bytes("out/sound.raw")?.size == contents.size
  result.stdout
}

pub fn expect_refused(command: Str, message: Str) {
  expect run_command(command) == refusal(message)
  for name in ["sound.raw", "doubts.txt", "sound.unfinished"] {
    expect read_file_bytes("out/{name}") is none
  }
}

// Such a run doesn't get as far as making its folder, let alone reading the disc.
pub fn expect_no_wav(command: Str, reason: Str) {
  expect run_command(command) == refusal("can't save a WAV: {reason}")
  expect not main_host().edit_disk(disk => disk.is_folder("out"))
}
