// A first pass and the drive's options, through the real main on a simulated machine.
import server/scenarios { read_file, read_file_bytes, run_command }
import ./commands { Holes, counting_disc, expect_exact, expect_refused, refusal, with_disc }
import ./simulator { Stretch }
import ./sounds { silence, speech }

// Only this module's tests can name `main`, so all the others run it through this.
pub fn with_files(files: [(Str, [u8])], scene: fn()) {
  scenarios.run(main, autostart: false, files: files, scene)
}

test "a disc of any length is recovered whole" with scenarios {
  contents = drive.to_bytes(speech(each(0, 1, 588, 44_100, 50_001)))
  with_disc(contents, () => {
    expect run_command("disc out").exit_code == 0
    expect read_file_bytes("out/sound.raw") == contents
    expect read_file("out/doubts.txt") == ""
  })
}

test "holes are listed and counted, and the exit code says so" with scenarios {
  with_disc(drive.to_bytes(speech(60_000)), () => {
    result =
      run_command("disc out --memory 40 --hole 1000-1999 --hole 44000-44999 --scratch 50000-52000")
    expect result.exit_code == 1
    expect read_file("out/doubts.txt")
      == "992-2031 unconfirmed 0:00.022\n43992-45035 unconfirmed 0:00.997\n"
    lines = result.stdout.lines()
    expect lines[0] == "drive memory: 40 sectors"
    expect lines[1].starts_with("reads: 36, in 0:")
    expect lines[2..] == ["verified: 57916 of 60000 samples", "doubtful: 2084, in 2 spans"]
  })
}

// Marks the samples that a list of doubts names, reading it as a user would.
fn listed_in(doubts: Str, length: Size) -> List<Bool> {
  var is_listed = List.filled(length, false)
  for line in doubts.lines() {
    span = Stretch.read(line.cut(' ').0) else panic("not a span: {line}")
    for at in span.first..=span.last { is_listed[at] = true }
  }

  is_listed
}

test "the files differ from the disc only where they say so" (holes: Holes, seed: u8)
    with scenarios {
  length = 66_000
  contents = drive.to_bytes(speech(length))
  options = holes.map(((first, extra)) => " --hole {first}-{Int(first) + extra}").join("")
  with_disc(contents, () => {
    result = run_command("disc out --memory 2 --retries 3 --drops 0 --seed {seed}{options}")
    sound = read_file_bytes("out/sound.raw") else panic("no sound was saved")
    is_listed = listed_in(read_file("out/doubts.txt") else panic("no list was saved"), length)
    expect sound.size == contents.size
    for at in 0..length {
      expect is_listed[at] or sound.le32(4 * at) == contents.le32(4 * at)
    }

    verified = is_listed.count(listed => not listed)
    expect result.stdout.lines()[2] == "verified: {verified} of {length} samples"
    expect result.exit_code == Int(verified < length)
  })
}

test "sound after a long silence isn't counted as verified" with scenarios {
  with_disc(drive.to_bytes(silence(6 * 44_100) + speech(9000)), () => {
    result = run_command("disc out --memory 2 --jitter 0 --drops 0 --errors 0")
    expect result.exit_code == 1
    expect read_file("out/doubts.txt")
      == "220500-264627 unanchored 0:05.000\n264628-273599 shifted 0:06.000\n"
    expect result.stdout.lines()[2] == "verified: 220500 of 273600 samples"
  })
}

test "a pause doesn't move the sound after it" with scenarios {
  (pause, options) = each(
    ("\0".repeat(4 * 3000), "--drops 300 --seed 3678"),
    ("\0".repeat(4 * 588), "--drops 600 --seed 6089"),
    ("abcdefgh".repeat(1000), "--drops 200 --seed 4022"),
    ("\0".repeat(4 * 3000), "--jitter 0 --drops 0 --errors 0 --retries 1"),
  )
  contents = counting_disc(pause)
  with_disc(contents, () => { _ = expect_exact(contents, options) })
}

test "a sample that can't be read is listed, even if two of many reads make it up alike"
    with scenarios {
  contents = counting_disc()
  with_disc(contents, () => {
    options = each("--seed 864", "--retries 64 --seed 24")
    expect run_command("disc out --hole 3000-3000 {options}").exit_code == 1
    expect read_file("out/doubts.txt") == "2992-3039 unconfirmed 0:00.067\n"
    sound = read_file_bytes("out/sound.raw") else panic("no sound was saved")
    expect sound[..4 * 2992] == contents[..4 * 2992] and sound[4 * 3040..] == contents[4 * 3040..]
  })
}

test "two reads out of two, or out of three, are enough for ordinary sound" with scenarios {
  (options, reads) = each(
    ("--jitter 0 --drops 0 --errors 0", "2, in 0:03.566"),
    ("--drops 0 --errors 120 --retries 1 --seed 1", "3, in 0:03.977"),
  )
  with_disc(counting_disc(), () => {
    expect expect_exact(counting_disc(), options).lines() == [
      "drive memory: 256 sectors",
      "reads: {reads} of the drive's time",
      "verified: 6000 of 6000 samples",
      "doubtful: 0, in 0 spans",
    ]
  })
}

test "--retries limits the reads of each second" with scenarios {
  retries = each(1, 3, 20)
  with_disc(drive.to_bytes(speech(50_000)), () => {
    result = run_command("disc out --memory 2 --hole 0-49999 --retries {retries}")
    expect result.stdout.lines()[1].starts_with("reads: {2 * (retries + 2)},")
  })
}

// If an option didn't reach the drive, the other tests would be passing on an easier one.
test "each fault that's asked for happens" with scenarios {
  fault = each(
    "--drops 4500 --errors 0",
    "--drops 0 --errors 4500",
    "--drops 0 --errors 0 --scratch 0-4999",
  )
  with_disc(drive.to_bytes(speech(5000)), () => {
    expect run_command("disc out --memory 2 --retries 1 {fault}").exit_code == 1
  })
}

test "the jitter and the seed choose where a read lands" with scenarios {
  with_disc(drive.to_bytes(silence(6 * 44_100) + speech(9000)), () => {
    for seed in 0..2 {
      _ = run_command("disc out{seed} --memory 2 --drops 0 --errors 0 --seed {seed}")
    }

    expect read_file_bytes("out0/sound.raw") != read_file_bytes("out1/sound.raw")
  })
}

test "a wrong option is refused" with scenarios {
  option =
    each("--retries 0", "--retries 65", "--jitter 257", "--drops 4501", "--hole 9-8", "--hole 9")
  with_disc("abcd", () => {
    result = run_command("disc out {option}")
    expect result.exit_code == 2 and result.stderr.contains(option.cut(' ').0)
  })
}

test "what isn't a disc is refused" with scenarios {
  with_disc("abcde", () => {
    expect run_command("disc out") == refusal("the disc's size isn't a multiple of 4 bytes")
    expect run_command("lost out") == refusal("\"lost\": no such file or folder")
  })
}

test "a drive that can't be made to read afresh recovers nothing" with scenarios {
  with_disc("abcd", () => {
    expect_refused(
      "disc out --memory {each(6676, 7000)}",
      "the drive's memory is too large to empty",
    )
  })
}
