// These tests run the real main on a simulated machine.
import codec
import file_details
import server/scenarios {
  CommandResult, check_all_or_nothing, check_concurrent, main_host, read_file, read_file_bytes,
  run_command, write_file,
}
import system { FakeDisk }
import ./bench { drive_with }
import ./drive { Sample }
import ./folder { Folder }
import ./simulator { Faults, Stretch }
import ./sounds { counting, lettering, silence, speech }

fn with_disc(contents: [u8], scene: fn()) {
  scenarios.run(main, autostart: false, files: [("disc", contents)], scene)
}

fn refusal(message: Str) -> CommandResult {
  CommandResult { exit_code: 2, stderr: "reread: {message}\n" }
}

test "a disc of any length is recovered whole" with scenarios {
  contents = drive.to_bytes(speech(each(0, 1, 588, 44_100, 50_001)))
  with_disc(contents, () => {
    expect run_command("disc out").exit_code == 0
    expect read_file_bytes("out/sound.raw") == contents
    expect read_file("out/doubts.txt") == ""
  })
}

test "an earlier recovery is never overwritten" with scenarios {
  with_disc("abcd", () => {
    _ = run_command("disc out --hole 0-0")
    sound = read_file_bytes("out/sound.raw")
    write_file("other", "efgh")
    expect run_command("other out") == refusal("that folder already holds a recovery")
    expect read_file_bytes("out/sound.raw") == sound and sound?.size == 4
    expect read_file("out/doubts.txt") == "0-0 unconfirmed 0:00.000\n"
  })
}

test "an earlier list isn't overwritten after its sound has been given another name"
    with scenarios {
  with_disc("abcd", () => {
    _ = run_command("disc out --hole 0-0")
    main_host().edit_disk(disk => {
      disk.files["out/interview.raw"] =
        disk.files.swap_remove("out/sound.raw") else panic("no sound")
    })

    expect run_command("disc out") == refusal("that folder already holds a list of doubts")
    expect read_file("out/doubts.txt") == "0-0 unconfirmed 0:00.000\n"
  })
}

test "what a stopped run left is replaced" with scenarios {
  with_disc("abcd", () => {
    write_file("out/sound.unfinished", "efgh")
    write_file("out/doubts.txt", "0-0 unconfirmed 0:00.000\n")
    expect run_command("disc out").exit_code == 0
    expect read_file("out/sound.raw") == "abcd" and read_file("out/doubts.txt") == ""
    expect read_file("out/sound.unfinished") is none
  })
}

test "a stopped run's files are replaced even by a run that verifies nothing" with scenarios {
  with_disc(counting_disc(), () => {
    write_file("out/sound.unfinished", guessed_sound())
    write_file("out/doubts.txt", one_doubt)
    expect run_command("disc out --hole 0-5999 --retries 3") == CommandResult {
      exit_code: 1,
      stdout: summary_of("5, in 0:04.582", "0 of 6000", "6000, in 1 span"),
    }

    expect read_file("out/doubts.txt") == "0-5999 unconfirmed 0:00.000\n"
    expect read_file_bytes("out/sound.raw")?.size == 24_000
    expect read_file_bytes("out/sound.unfinished") is none
  })
}

test "a finished recovery outlasts another run, a WAV and a second pass inside it" with scenarios {
  with_disc(counting_disc(), () => {
    expect expect_exact(counting_disc(), "--scratch 1000-4999 --memory 40").lines() == [
      "drive memory: 40 sectors",
      "reads: 9, in 0:02.916 of the drive's time",
      "verified: 6000 of 6000 samples",
      "doubtful: 0, in 0 spans",
    ]

    expect run_command("disc out --hole 0-5999") == refusal("that folder already holds a recovery")
    expect run_command("disc again --wav out/sound.raw")
      == refusal("can't save a WAV: {would_overwrite}")
    expect not main_host().edit_disk(disk => disk.is_folder("again"))
    expect run_command("disc out/next --improve out") == CommandResult {
      stdout: summary_of("1, in 0:03.569", "6000 of 6000") + "newly verified: 0\n",
    }

    for folder in ["out", "out/next"] {
      expect read_file_bytes("{folder}/sound.raw") == counting_disc()
      expect read_file("{folder}/doubts.txt") == ""
    }
  })
}

test "what isn't a disc is refused" with scenarios {
  with_disc("abcde", () => {
    expect run_command("disc out") == refusal("the disc's size isn't a multiple of 4 bytes")
    expect run_command("lost out") == refusal("\"lost\": no such file or folder")
  })
}

test "holes are listed and counted, and the exit code says so" with scenarios {
  with_disc(drive.to_bytes(speech(60_000)), () => {
    result =
      run_command("disc out --memory 40 --hole 1000-1999 --hole 44000-44999 --scratch 50000-52000")
    expect result.exit_code == 1
    expect read_file("out/doubts.txt")
      == "992-2031 unconfirmed 0:00.022\n43992-45035 unconfirmed 0:00.997\n"
    lines = result.stdout.lines()
    expect lines[0] == "drive memory: 40 sectors"
    expect lines[1].starts_with("reads: 36, in 0:")
    expect lines[2..] == ["verified: 57916 of 60000 samples", "doubtful: 2084, in 2 spans"]
  })
}

// Marks the samples that a list of doubts names, reading it as a user would.
fn listed_in(doubts: Str, length: Size) -> List<Bool> {
  var is_listed = List.filled(length, false)
  for line in doubts.lines() {
    span = Stretch.read(line.cut(' ').0) else panic("not a span: {line}")
    for at in span.first..=span.last { is_listed[at] = true }
  }

  is_listed
}

type Holes = List<(u16, u8)> where it.size <= 6

test "the files differ from the disc only where they say so" (holes: Holes, seed: u8)
    with scenarios {
  length = 66_000
  contents = drive.to_bytes(speech(length))
  options = holes.map(((first, extra)) => " --hole {first}-{Int(first) + extra}").join("")
  with_disc(contents, () => {
    result = run_command("disc out --memory 2 --retries 3 --drops 0 --seed {seed}{options}")
    sound = read_file_bytes("out/sound.raw") else panic("no sound was saved")
    is_listed = listed_in(read_file("out/doubts.txt") else panic("no list was saved"), length)
    expect sound.size == contents.size
    for at in 0..length {
      expect is_listed[at] or sound.le32(4 * at) == contents.le32(4 * at)
    }

    verified = is_listed.count(listed => not listed)
    expect result.stdout.lines()[2] == "verified: {verified} of {length} samples"
    expect result.exit_code == Int(verified < length)
  })
}

test "sound after a long silence isn't counted as verified" with scenarios {
  with_disc(drive.to_bytes(silence(6 * 44_100) + speech(9000)), () => {
    result = run_command("disc out --memory 2 --jitter 0 --drops 0 --errors 0")
    expect result.exit_code == 1
    expect read_file("out/doubts.txt")
      == "220500-264627 unanchored 0:05.000\n264628-273599 shifted 0:06.000\n"
    expect result.stdout.lines()[2] == "verified: 220500 of 273600 samples"
  })
}

// The counting disc, with `pause` put in at sample 3000.
fn counting_disc(pause: [u8] = []) -> List<u8> {
  drive.to_bytes(counting()[..3000]) + pause + drive.to_bytes(counting()[3000..])
}

// Returns the summary of a run that has to verify the whole disc.
fn expect_exact(contents: [u8], options: Str) -> Text {
  result = run_command("disc out {options}")
  expect result.exit_code == 0
  expect read_file("out/doubts.txt") == ""
  expect read_file_bytes("out/sound.raw")?.common_prefix(contents).size == contents.size
  expect read_file_bytes("out/sound.raw")?.size == contents.size
  result.stdout
}

test "a pause doesn't move the sound after it" with scenarios {
  (pause, options) = each(
    ("\0".repeat(4 * 3000), "--drops 300 --seed 3678"),
    ("\0".repeat(4 * 588), "--drops 600 --seed 6089"),
    ("abcdefgh".repeat(1000), "--drops 200 --seed 4022"),
    ("\0".repeat(4 * 3000), "--jitter 0 --drops 0 --errors 0 --retries 1"),
  )
  contents = counting_disc(pause)
  with_disc(contents, () => { _ = expect_exact(contents, options) })
}

test "a sample that can't be read is listed, even if two of many reads make it up alike"
    with scenarios {
  contents = counting_disc()
  with_disc(contents, () => {
    options = each("--seed 864", "--retries 64 --seed 24")
    expect run_command("disc out --hole 3000-3000 {options}").exit_code == 1
    expect read_file("out/doubts.txt") == "2992-3039 unconfirmed 0:00.067\n"
    sound = read_file_bytes("out/sound.raw") else panic("no sound was saved")
    expect sound[..4 * 2992] == contents[..4 * 2992] and sound[4 * 3040..] == contents[4 * 3040..]
  })
}

test "two reads out of two, or out of three, are enough for ordinary sound" with scenarios {
  (options, reads) = each(
    ("--jitter 0 --drops 0 --errors 0", "2, in 0:03.566"),
    ("--drops 0 --errors 120 --retries 1 --seed 1", "3, in 0:03.977"),
  )
  with_disc(counting_disc(), () => {
    expect expect_exact(counting_disc(), options).lines() == [
      "drive memory: 256 sectors",
      "reads: {reads} of the drive's time",
      "verified: 6000 of 6000 samples",
      "doubtful: 0, in 0 spans",
    ]
  })
}

test "the disc is never overwritten" with scenarios {
  path = each("out/doubts.txt", "out/sound.unfinished")
  scenarios.run(main, autostart: false, files: [(path, "abcd")], () => {
    expect run_command("{path} out") == refusal("the recovery would overwrite the disc")
    expect read_file(path) == "abcd"
  })
}

test "a stopped run's hidden sound is spared as a disc, and can be recovered elsewhere"
    with scenarios {
  path = "out/.sound.unfinished.6853e9481bda085b.saving~"
  scenarios.run(main, autostart: false, files: [(path, counting_disc())], () => {
    expect_refused("{path} out", "the recovery would overwrite the disc")
    expect run_command("{path} rescued")
      == CommandResult { stdout: summary_of("2, in 0:03.762", "6000 of 6000") }
    expect read_file_bytes("rescued/sound.raw") == counting_disc()
  })
}

test "a disc that has the name of the sound isn't overwritten" with scenarios {
  scenarios.run(main, autostart: false, files: [("out/sound.raw", "abcd")], () => {
    expect run_command("out/sound.raw out") == refusal("that folder already holds a recovery")
    expect read_file("out/sound.raw") == "abcd"
  })
}

test "a drive that can't be made to read afresh recovers nothing" with scenarios {
  with_disc("abcd", () => {
    expect_refused(
      "disc out --memory {each(6676, 7000)}",
      "the drive's memory is too large to empty",
    )
  })
}

test "--retries limits the reads of each second" with scenarios {
  retries = each(1, 3, 20)
  with_disc(drive.to_bytes(speech(50_000)), () => {
    result = run_command("disc out --memory 2 --hole 0-49999 --retries {retries}")
    expect result.stdout.lines()[1].starts_with("reads: {2 * (retries + 2)},")
  })
}

// If an option didn't reach the drive, the other tests would be passing on an easier one.
test "each fault that's asked for happens" with scenarios {
  fault = each(
    "--drops 4500 --errors 0",
    "--drops 0 --errors 4500",
    "--drops 0 --errors 0 --scratch 0-4999",
  )
  with_disc(drive.to_bytes(speech(5000)), () => {
    expect run_command("disc out --memory 2 --retries 1 {fault}").exit_code == 1
  })
}

test "the jitter and the seed choose where a read lands" with scenarios {
  with_disc(drive.to_bytes(silence(6 * 44_100) + speech(9000)), () => {
    for seed in 0..2 {
      _ = run_command("disc out{seed} --memory 2 --drops 0 --errors 0 --seed {seed}")
    }

    expect read_file_bytes("out0/sound.raw") != read_file_bytes("out1/sound.raw")
  })
}

test "a wrong option is refused" with scenarios {
  option =
    each("--retries 0", "--retries 65", "--jitter 257", "--drops 4501", "--hole 9-8", "--hole 9")
  with_disc("abcd", () => {
    result = run_command("disc out {option}")
    expect result.exit_code == 2 and result.stderr.contains(option.cut(' ').0)
  })
}

test "two runs into one folder take turns" with scenarios {
  with_disc("abcd", () => check_concurrent("disc out --memory 1", "disc out --memory 1 --hole 0-0"))
}

test "whatever fails, the sound is saved whole or not at all" with scenarios {
  with_disc("abcd", () => check_all_or_nothing("disc out --memory 1", ignored_files: [
    "out/doubts.txt",
    "out/sound.unfinished",
  ]))
}

// Without its list, all of a sound would pass for verified.
test "whatever fails, there's never a sound without its list"
    with Fs, Disk, FileInfo, FileControl = FakeDisk.new() {
  with Drive = drive_with([7], Faults { holes: [Stretch { first: 0, last: 0 }] }) {
    change = each(0..30)
    if each(true, false) { Disk.power_loss_after = change } else { Fs.failing_changes = [change] }
    _ = save_recovery(Folder("."), 1) catch _ {}
  }

  Disk.restart(each(0..4))
  if Fs.files.has("sound.raw") {
    expect Fs.files.get("doubts.txt") == "0-0 unconfirmed 0:00.000\n".bytes
  }
}

// A recovery of the counting disc that has only guesses for 148 samples.
const one_doubt = "2992-3139 unconfirmed 0:00.067\n"

fn guessed_sound() -> List<u8> {
  counting_disc()[..4 * 2992] + "????".repeat(148).bytes + counting_disc()[4 * 3140..]
}

// Also checks that the scene leaves the earlier recovery as it was.
fn with_earlier(sound: [u8], doubts: Str, scene: fn()) {
  with_disc(counting_disc(), () => {
    write_file("earlier/sound.raw", sound)
    write_file("earlier/doubts.txt", doubts)
    scene()
    expect read_file_bytes("earlier/sound.raw") == sound
    expect read_file("earlier/doubts.txt") == doubts
  })
}

fn expect_refused(command: Str, message: Str) {
  expect run_command(command) == refusal(message)
  for name in ["sound.raw", "doubts.txt", "sound.unfinished"] {
    expect read_file_bytes("out/{name}") is none
  }
}

test "a second pass verifies what was listed, and keeps what it can't read now" with scenarios {
  with_earlier(guessed_sound(), one_doubt, () => {
    summary = expect_exact(counting_disc(), "--improve earlier --hole 5000-5099")
    expect summary.lines()[2..]
      == ["verified: 6000 of 6000 samples", "doubtful: 0, in 0 spans", "newly verified: 148"]
  })
}

test "what's still unreadable keeps its guess, and can be improved in turn" with scenarios {
  with_earlier(guessed_sound(), one_doubt, () => {
    expect run_command("disc partly --improve earlier --hole 3050-3059").exit_code == 1
    expect read_file("partly/doubts.txt") == "3042-3097 unconfirmed 0:00.068\n"
    expect read_file_bytes("partly/sound.raw")
      == counting_disc()[..4 * 3042] + "????".repeat(56).bytes + counting_disc()[4 * 3098..]
    expect expect_exact(counting_disc(), "--improve partly").lines()[4] == "newly verified: 56"
  })
}

test "shifted sound is verified in its true place once the position reaches it" with scenarios {
  sound = guessed_sound()[..4 * 3140] + counting_disc()[4 * 3090..4 * 5950]
  with_earlier(sound, "{one_doubt}3140-5999 shifted 0:00.071\n", () => {
    expect expect_exact(counting_disc(), "--improve earlier").lines()[4] == "newly verified: 3008"
  })
}

const unrecognized =
  "the disc doesn't match the earlier recovery: no read holds a telling piece of it"

test "a disc with other samples or of another length is refused" with scenarios {
  with_earlier(guessed_sound(), one_doubt, () => {
    write_file("letters", counting_disc().map(digit => digit - '0' + 'a'))
    expect_refused("letters out --improve earlier", "{no_match} at sample 0")
    write_file("short", counting_disc()[4..])
    expect_refused("short out --improve earlier", "{no_match}: their lengths differ")
  })
}

test "a recovery with no doubts is copied, but only for its own disc" with scenarios {
  with_earlier(counting_disc(), "", () => {
    write_file("other", drive.to_bytes(speech(6000)))
    expect_refused("other out --improve earlier", unrecognized)
    summary = expect_exact(counting_disc(), "--improve earlier").lines()
    expect summary[1].starts_with("reads: 1,") and summary[4] == "newly verified: 0"
  })
}

// Near-silence, with a click at each of these samples.
fn quiet_moment(length: Size, clicks: [Int]) -> List<u8> {
  List.filled_by(length, at => if clicks.has(at) { "/./." } else { "...." }).join("").into_bytes()
}

const all_shifted = "0-999 unconfirmed 0:00.000\n1000-5999 shifted 0:00.022\n"

test "another disc is refused, though both have a near-silent moment" with scenarios {
  contents = counting_disc()[..4 * 4500] + quiet_moment(1500, [300, 900])
  with_earlier("????".repeat(1000).bytes + contents[4 * 960..4 * 5960], all_shifted, () => {
    write_file("other", drive.to_bytes(lettering(4500)) + quiet_moment(1500, [310, 1200]))
    write_file("listen.wav", old_copy)
    expect_refused("other out --improve earlier --wav listen.wav", unrecognized)
    expect read_file("listen.wav") == old_copy

    write_file("disc", contents)
    _ = expect_exact(contents, "--improve earlier")
  })
}

// From the sample `at`, the sound is clipped, dips for 14 samples, and is clipped again.
fn clipped_at(sound: [Sample], at: Size) -> List<u8> {
  dip = "ABCDEFGHIJKLMN".chars.map(letter => "{letter}".repeat(4)).join("")
  peak = "~~~~".repeat(100)
  concat([drive.to_bytes(sound[..at]), peak, dip, peak, drive.to_bytes(sound[at + 214..])])
}

test "another disc is refused, though both were recorded too loud" with scenarios {
  sound = "????".repeat(1000).bytes + clipped_at(counting(), 3000)[4 * 1000..]
  with_earlier(sound, all_shifted, () => {
    write_file("other", clipped_at(lettering(6000), 3020))
    expect_refused("other out --improve earlier", unrecognized)
  })
}

test "another disc is refused, though both open with the same announcement" with scenarios {
  contents = drive.to_bytes(counting(3000) + lettering(85_200))
  sound = contents[..4 * 3000] + "????".repeat(37_000).bytes + contents[4 * 39_900..4 * 88_100]
  with_earlier(sound, "3000-39999 unconfirmed 0:00.068\n40000-88199 shifted 0:00.907\n", () => {
    write_file("other", drive.to_bytes(counting(3000) + lettering(85_200, 'A')))
    expect_refused(
      "other out --improve earlier",
      "{no_match}: no read holds its shifted second at sample 44100",
    )

    write_file("disc", contents)
    _ = expect_exact(contents, "--improve earlier")
  })
}

test "a disc that differs in a single verified sample is refused" with scenarios {
  sound = guessed_sound()[..4 * 2950] + "xxxx".bytes + guessed_sound()[4 * 2951..]
  with_earlier(sound, one_doubt, () => {
    expect_refused("disc out --improve earlier", "{no_match} at sample 2950")
  })
}

test "a list whose spans overlap is refused" with scenarios {
  with_earlier(guessed_sound(), "{one_doubt}3139-3200 unconfirmed 0:00.071\n", () => {
    expect_refused(
      "disc out --improve earlier",
      "line 2 of the earlier list is out of order, or overlaps the one before",
    )
  })
}

test "a recovery that lacks its sound or its list is refused, and left as it is" with scenarios {
  (present, missing) = each(("doubts.txt", "sound.raw"), ("sound.raw", "doubts.txt"))
  with_disc("abcd", () => {
    write_file("earlier/{present}", "abcd")
    write_file("earlier/sound.unfinished", "abcd")
    expect_refused(
      "disc {each("out", "earlier")} --improve earlier",
      "\"earlier/{missing}\": no such file or folder",
    )
    expect read_file("earlier/{present}") == "abcd"
    expect read_file("earlier/sound.unfinished") == "abcd"
  })
}

test "a recovery isn't taken for its own disc, though a copy of its sound is" with scenarios {
  with_earlier(guessed_sound(), one_doubt, () => {
    expect run_command(
      "{each("./", "earlier/../", "/here/")}earlier/sound.raw out --improve earlier"
    ) == refusal("the disc is the earlier recovery's own sound")
    expect not main_host().edit_disk(disk => disk.is_folder("out"))

    write_file("disc", guessed_sound())
    _ = expect_exact(guessed_sound(), "--improve earlier")
  })
}

test "a recovery isn't improved in place" with scenarios {
  with_earlier(guessed_sound(), one_doubt, () => {
    expect_refused("disc earlier --improve earlier", "the recovery would overwrite the earlier one")
  })
}

test "whatever fails, a second pass is saved whole or not at all" with scenarios {
  with_earlier(guessed_sound(), one_doubt, () => {
    check_all_or_nothing("disc out --improve earlier --memory 1", ignored_files: [
      "out/doubts.txt",
      "out/sound.unfinished",
    ])
  })
}

test "two second passes into one folder take turns" with scenarios {
  command = "disc out --improve earlier --memory 1"
  with_earlier(
    guessed_sound(),
    one_doubt,
    () => check_concurrent(command, "{command} --hole 3050-3059"),
  )
}

test "a hole in shifted sound is mended in line with it" with scenarios {
  contents = "a".repeat(4 * 308_700).bytes + drive.to_bytes(counting(10_000))
  with_disc(contents, () => {
    first = run_command("disc earlier --hole 313700-313799")
    expect first.exit_code == 1
      and first.stdout.lines() == [
        "drive memory: 256 sectors",
        "reads: 40, in 0:29.287 of the drive's time",
        "verified: 220500 of 318700 samples",
        "doubtful: 98200, in 4 spans",
      ]

    expect run_command("disc out --improve earlier --seed 1").exit_code == 1
    expect read_file("out/doubts.txt")
      == "220500-308727 unanchored 0:05.000\n308728-318699 shifted 0:07.000\n"
    sound = read_file_bytes("out/sound.raw") else panic("no sound was saved")
    expect sound[4 * 308_728..] == contents[4 * 308_708..4 * 318_680]
  })
}

const old_copy = "an older listening copy\n"

// The WAV header for the counting disc, spelled out by hand, and then the sound.
fn counting_wav(sound: [u8] = counting_disc()) -> List<u8> {
  hex = "52494646 e45d0000 57415645 666d7420 10000000 01000200 44ac0000 10b10200 04001000"
    + " 64617461 c05d0000"
  (codec.from_hex(hex.replace(" ", "")) else panic("it's hex")) + sound
}

fn summary_of(reads: Str, verified: Str, doubtful: Str = "0, in 0 spans") -> Text {
  "drive memory: 256 sectors\nreads: {reads} of the drive's time\n"
    + "verified: {verified} samples\ndoubtful: {doubtful}\n"
}

test "--wav saves a header and the disc's own sound" with scenarios {
  with_disc(counting_disc(), () => {
    expect run_command("disc out --wav listen.wav")
      == CommandResult { stdout: summary_of("2, in 0:03.762", "6000 of 6000") }
    expect read_file_bytes("listen.wav") == counting_wav()
    expect run_command("listen.wav again")
      == CommandResult { stdout: summary_of("2, in 0:03.762", "6011 of 6011") }
  })
}

test "each pass renews the WAV, doubtful samples and all" with scenarios {
  with_disc(counting_disc(), () => {
    write_file("copies/listen.wav", old_copy)
    expect run_command("disc first --hole 3000-3099 --wav copies/listen.wav") == CommandResult {
      exit_code: 1,
      stdout: summary_of("18, in 0:10.876", "5856 of 6000", "144, in 1 span"),
    }

    holed = read_file_bytes("first/sound.raw") else panic("no sound was saved")
    expect holed != counting_disc() and read_file_bytes("copies/listen.wav") == counting_wav(holed)
    expect run_command("disc second --improve first --wav copies/listen.wav") == CommandResult {
      stdout: summary_of("2, in 0:03.762", "6000 of 6000") + "newly verified: 144\n",
    }

    expect read_file_bytes("copies/listen.wav") == counting_wav()
  })
}

test "an empty disc's WAV is a header alone, and may lie in the new folder" with scenarios {
  with_disc("", () => {
    expect run_command("disc out --wav out/listen.wav")
      == CommandResult { stdout: summary_of("0, in 0:03.379", "0 of 0") }
    expect read_file_bytes("out/listen.wav")
      == concat(["RIFF$\0\0\0", counting_wav()[8..40], "\0\0\0\0"])
  })
}

test "--wav changes nothing else, and has the recovery's samples" (holes: Holes, seed: u8)
    with scenarios {
  damage = holes.map(((first, extra)) => " --hole {first}-{Int(first) + extra}").join("")
  options = "--memory 2 --retries 1 --seed {seed}{damage}"
  with_disc(drive.to_bytes(speech(45_000)), () => {
    expect run_command("disc out --wav listen.wav {options}") == run_command("disc plain {options}")
    sound = read_file_bytes("plain/sound.raw") else panic("no sound was saved")
    expect read_file_bytes("out/sound.raw") == sound
    expect read_file("out/doubts.txt") == read_file("plain/doubts.txt")
    expect read_file_bytes("listen.wav") is some(wav) and wav[44..] == sound
  })
}

test "a run that's refused leaves the old WAV" with scenarios {
  sound = guessed_sound()[..4 * 2950] + "xxxx".bytes + guessed_sound()[4 * 2951..]
  (arguments, message) = each(
    ("out --improve earlier", "{no_match} at sample 2950"),
    ("out --memory 7000", "the drive's memory is too large to empty"),
    ("earlier", "that folder already holds a recovery"),
  )
  with_earlier(sound, one_doubt, () => {
    write_file("listen.wav", old_copy)
    expect_refused("disc {arguments} --wav listen.wav", message)
    expect read_file("listen.wav") == old_copy
  })
}

const would_overwrite = "it would overwrite the disc, or a recovery's file"

// Such a run doesn't get as far as making its folder, let alone reading the disc.
fn expect_no_wav(command: Str, reason: Str) {
  expect run_command(command) == refusal("can't save a WAV: {reason}")
  expect not main_host().edit_disk(disk => disk.is_folder("out"))
}

test "the WAV never replaces the disc, or any recovery's file" with scenarios {
  file = each(
    "disc",
    "earlier/../disc",
    "earlier/sound.raw",
    "earlier/doubts.txt",
    "out/sound.raw",
    "./out//doubts.txt",
    "out/sound.unfinished",
  )
  with_earlier(guessed_sound(), one_doubt, () => {
    expect_no_wav("disc out --wav {file} {each("", "--improve earlier")}", would_overwrite)
    expect read_file_bytes("disc") == counting_disc()
  })
}

test "the WAV doesn't replace the new recovery on a disk that ignores case" with scenarios {
  with_disc("abcd", () => {
    main_host().edit_disk(disk => { disk.ignores_case = true })
    result = run_command("disc out --wav out/{each("SOUND.RAW", "Doubts.txt")}")
    expect result.exit_code == 2
    expect result.stderr == "reread: the recovery was saved, but not its WAV: {would_overwrite}\n"
    expect read_file("out/sound.raw") == "abcd" and read_file("out/doubts.txt") == ""
  })
}

test "the WAV may lie beside a recovery, or have a name like one's" with scenarios {
  file = each("earlier/listen.wav", "sound.raw", "out/sound.raw.wav", "disc.wav")
  with_earlier(guessed_sound(), one_doubt, () => {
    _ = expect_exact(counting_disc(), "--improve earlier --wav {file}")
    expect read_file_bytes(file) == counting_wav()
  })
}

test "a second pass's folder may lie inside the earlier recovery's" with scenarios {
  with_earlier(guessed_sound(), one_doubt, () => {
    expect run_command("disc earlier/next --improve earlier").exit_code == 0
    expect read_file_bytes("earlier/next/sound.raw") == counting_disc()
  })
}

test "a WAV is refused if it would be a folder, or its own folder is missing" with scenarios {
  (file, reason) = each(
    ("missing/listen.wav", "no such file or folder"),
    ("out/pass/deeper/listen.wav", "no such file or folder"),
    ("out/passes/listen.wav", "no such file or folder"),
    ("ou/listen.wav", "no such file or folder"),
    ("copies/listen.wav/listen.wav", "it isn't a folder"),
    ("copies", "it's a folder"),
    ("out/pass", "it's a folder"),
    ("out", "it's a folder"),
  )
  with_disc(counting_disc(), () => {
    write_file("copies/listen.wav", old_copy)
    expect_no_wav("disc out/pass --wav {file}", "\"{file}\": {reason}")
    expect read_file("copies/listen.wav") == old_copy
  })
}

test "the WAV may lie in any folder that's made for the recovery" with scenarios {
  (folder, file) = each(
    ("out/", "./out/listen.wav"),
    ("out", "/here/out/listen.wav"),
    ("out/pass", "out/pass/listen.wav"),
    ("out/pass", "out/listen.wav"),
  )
  with_disc(counting_disc(), () => {
    expect run_command("disc {folder} --wav {file}").exit_code == 0
    expect read_file_bytes(file) == counting_wav()
  })
}

test "whatever fails, the WAV is the old file, or the whole of a saved recovery" with scenarios {
  with_earlier(guessed_sound(), one_doubt, () => {
    write_file("listen.wav", old_copy)
    command = "disc out --memory 1 --wav listen.wav {each("", "--improve earlier")}"
    var exit_code = -1
    simulate(() => { exit_code = run_command(command).exit_code })
    if exit_code == 0 or read_file_bytes("listen.wav") != old_copy.bytes {
      expect read_file_bytes("listen.wav") == counting_wav()
      expect read_file_bytes("out/sound.raw") == counting_disc()
    }
  })
}

test "a recovery is kept if there's no room left for its WAV" with scenarios {
  with_disc(counting_disc(), () => {
    write_file("listen.wav", old_copy)
    main_host().edit_disk(disk => { disk.free_bytes = 36_000 })
    expect run_command("disc out --wav listen.wav") == CommandResult {
      ..refusal("the recovery was saved, but not its WAV: \"listen.wav\": the disk is full"),
      stdout: summary_of("2, in 0:03.762", "6000 of 6000"),
    }

    expect read_file("listen.wav") == old_copy
    expect read_file_bytes("out/sound.raw") == counting_disc() and read_file("out/doubts.txt") == ""

    main_host().edit_disk(disk => { disk.free_bytes = 1_000_000 })
    expect run_command("disc again --improve out --wav listen.wav").exit_code == 0
    expect read_file_bytes("listen.wav") == counting_wav()
  })
}

test "of two runs at once, one's WAV is left whole" with scenarios {
  (folder, file) = each(("other", "listen.wav"), ("out", "listen.wav"), ("out", "out/listen.wav"))
  with_disc(
    "abcd",
    () => check_concurrent(
      "disc out --memory 1 --wav {file}",
      "disc {folder} --memory 1 --hole 0-0 --wav {file}",
    ),
  )
}

// The name of the file that a save leaves if it's stopped, as the library itself chooses it.
fn hidden_name(name: Str) -> Text {
  with Fs, Disk, FileInfo, FileControl = FakeDisk.new() {
    var names = List<Text>()
    io.save_with("./{name}", _ => { names = io.list_names(".") })
    [hidden] = names else panic("a save makes one file: {names}")
    hidden
  }
}

fn make_link(target: Str, at: Str) {
  main_host().edit_disk(disk => {
    with Fs, Disk, FileInfo, FileControl = edit disk {
      file_details.make_symlink(system.any_path(target), system.any_path(at))
    }
  })
}

// Whatever a run saves, and wherever that leads, each of its inputs is put in the way in turn.
test "no save clears away the disc or an earlier recovery's file" with scenarios {
  long = "x" + "é".repeat(120)
  (options, folder, name) = each<(Text, Text, Text)>(
    ("earlier/out", "earlier/out", "sound.unfinished"),
    ("earlier/out", "earlier/out", "doubts.txt"),
    ("out --wav earlier/listen.wav", "earlier", "listen.wav"),
    ("out --wav earlier/{long}", "earlier", long),
    ("out --wav link.wav", "earlier", "linked.wav"),
  )
  hidden = "{folder}/{hidden_name(name)}"
  victim = each("disc", "earlier/sound.raw", "earlier/doubts.txt")
  scenarios.run(main, autostart: false, () => {
    for (path, contents) in [
      ("disc", counting_disc()),
      ("earlier/sound.raw", guessed_sound()),
      ("earlier/doubts.txt", copy one_doubt.bytes),
    ] {
      write_file(if path == victim { hidden } else { path }, contents)
    }

    make_link("/here/{hidden}", victim)
    make_link("earlier/linked.wav", "link.wav")
    before = main_host().edit_disk(disk => disk.files)
    harmed = if victim == "disc" { "the disc" } else { "the earlier one" }
    expect run_command("disc {options} --improve earlier")
      == refusal("the recovery would overwrite {harmed}")
    expect main_host().edit_disk(disk => disk.files) == before
  })
}

test "a hidden file that no save would clear is a disc like any other" with scenarios {
  (folder, name, options) = each(
    ("out", "listen.wav", ""),
    ("out", "sound.raw", ""),
    ("old", "sound.unfinished", "--wav old/listen.wav"),
    ("old", "listen.wav", "--wav listen.wav"),
    ("old", "listen.wav", "--wav out/listen.wav"),
    ("old", "listen.wav", "--wav old/listen.wav.new"),
    ("old", "listen.wav", "--wav old/listen"),
  )
  path = "{folder}/{hidden_name(name)}"
  scenarios.run(main, autostart: false, files: [(path, "abcd")], () => {
    result = run_command("{path} out {options}")
    expect result.exit_code == 0 and result.stderr == ""
    expect read_file(path) == "abcd"
  })
}
