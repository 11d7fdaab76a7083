import system { FakeDisk }
import ./report
import ./sounds { speech }

with Fs, Disk, FileInfo, FileControl = FakeDisk.new()

fn opened(list: Str, length: Size = 100) -> Earlier {
  io.save("sound", drive.to_bytes(speech(100)))
  io.save("list", list)
  open("sound", "list", length)
}

test "each stretch has its own samples and doubts, wherever it's cut" {
  var earlier = opened("0-0 shifted 0:00.000\n1-49 unanchored 0:00.000\n99-99 unconfirmed 0:00.002")
  cut = each(0, 1, 2, 50, 99, 100)
  before = earlier.read_until(cut)
  after = earlier.read_until(100)
  expect after.start == cut and before.sound + after.sound == speech(100)
  for at, doubt in before.doubts + after.doubts {
    expect doubt == match at {
      0 => some(Doubt.shifted)
      1..=49 => some(Doubt.unanchored)
      99 => some(Doubt.unconfirmed)
      else => none
    }
  }
}

test "any line that's written can be read" (start: u32, extra: u32, doubt: Doubt) {
  span = Span { start, end: Int(start) + extra + 1, doubt }
  expect parse(report.line(span).trim_end()) == span
}

test "a bad line is refused by its number" {
  (line, fault) = each<(Text, LineFault)>(
    ("", :malformed),
    ("30-40", :malformed),
    ("30-40 unconfirmed", :malformed),
    ("30-40 unconfirmed soon", :malformed),
    ("30-40 unconfirmed 0:00.00", :malformed),
    ("30-40 unconfirmed 0:00.000 more", :malformed),
    ("30-40 verified 0:00.000", :malformed),
    ("30 unconfirmed 0:00.000", :malformed),
    ("-30-40 unconfirmed 0:00.000", :malformed),
    ("31-30 unconfirmed 0:00.000", :malformed),
    ("30-18446744073709551615 unconfirmed 0:00.000", :malformed),
    ("0".repeat(5000), :malformed),
    ("0-5 unconfirmed 0:00.000", :out_of_order),
    ("20-30 unconfirmed 0:00.000", :out_of_order),
    ("30-100 unconfirmed 0:00.000", :past_the_end),
  )
  expect opened("10-20 shifted 0:00.000\n{line}\n") fails BadLine { number: 2, fault }
}

test "a sound of another length is refused" {
  expect opened("", each(0, 99, 101)) fails OtherLength {}
}
