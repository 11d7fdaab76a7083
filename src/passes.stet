// Runs a first or a second pass to its end, and writes out its sound and its list as they come.
import io
import ./drive { Drive }
import ./earlier { Earlier }
import ./recovery { Progress, Recovery, Retries }
import ./report { Tally }
import ./second_pass { SecondPass }

// Recovers the whole disc, and returns its tally and the summary to print.
pub fn extract(
  retries: Retries,
  add_sound: fn([u8]) fails io.Error,
  add_doubt: fn([u8]) fails io.Error,
) -> (Tally, Text) {
  claim if succeeds {
    any Drive.length() returned length { result.0.samples == length }
  }

  var recovery = Recovery.start(retries), tally = Tally()
  while recovery.next_second() is some(progress) {
    invariant tally.samples == recovery.ledger.taken_sound.size

    write(progress, add_sound, add_doubt)
    tally.add(progress)
  }

  (tally, report.summary(tally, recovery.reader, Drive.clock()))
}

// Does the same by a second pass.
pub fn improve(
  take previous: Earlier,
  retries: Retries,
  add_sound: fn([u8]) fails io.Error,
  add_doubt: fn([u8]) fails io.Error,
) -> (Tally, Text) {
  var pass = SecondPass.start(previous, retries), tally = Tally()
  while pass.next_second() is some(progress) {
    write(progress, add_sound, add_doubt)
    tally.add(progress)
  }

  summary = report.summary(tally, pass.recovery.reader, Drive.clock())
  (tally, "{summary}\nnewly verified: {pass.newly_verified}")
}

fn write(
  progress: Progress,
  add_sound: fn([u8]) fails io.Error,
  add_doubt: fn([u8]) fails io.Error,
) {
  add_sound(drive.to_bytes(progress.sound))
  for span in progress.spans { add_doubt(report.line(span)) }
}
