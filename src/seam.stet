// Decides which gaps in a recovery new `shifted` sound may fill. Each stretch of such sound can be
// off by its own amount, so two that don't exactly join are kept apart by a seam that stays listed.
import ./pieces { Sound }
import ./record { Record, Run }

const seam_samples = 32

// Returns the stretches of the gaps in `best` that can be taken from `found`.
pub fn fillings(best: Record, found: Record) -> List<Run> {
  var fillings = List<Run>()
  for stretch in found.runs(found.start, found.end()).filter(run => run.is_agreed) {
    runs = best.runs(max(stretch.start - 1, best.start), min(stretch.end + 1, best.end()))
    for at, gap in runs {
      if gap.is_agreed { continue }
      var start = max(gap.start, stretch.start), end = min(gap.end, stretch.end)
      if runs.get(at - 1) is some(before) and join(best, before, found, stretch) is :off_by(late) {
        start += seam_samples + max(late, 0)
      }

      if runs.get(at + 1) is some(after) and join(best, after, found, stretch) is :off_by(late) {
        end -= seam_samples + max(-late, 0)
      }

      if start < end { fillings.push(Run { start, end, is_agreed: true }) }
    }
  }

  fillings
}

// `off_by` says how much later the new sound has the old, or 0 if that isn't known. The seam is
// wider by as many samples as would otherwise be given twice.
type Join = exact | off_by(Int)

// How a stretch of `found` meets a run of `best` that it overlaps or touches.
fn join(best: Record, run: Run, found: Record, stretch: Run) -> Join {
  (from, end) = (max(run.start, stretch.start), min(run.end, stretch.end))
  sound = Sound { samples: found.between(stretch.start, stretch.end), start: stretch.start }
  offset = pieces.find(:joining, best, from, end, [sound])

  // Matching silence would say nothing of the rest of the run, so a distinct piece has to match.
  // Sound at the very start of `found` has one just before it, which is its anchor.
  is_covered = from == run.start and end == run.end
  is_placed = is_covered or offset == :once(0) or run.start < stretch.start == found.start
  if is_placed and best.between(from, end) == found.between(from, end) {
    :exact
  } else {
    :off_by(if offset is :once(late) { late } else { 0 })
  }
}
