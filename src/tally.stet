// Sums up what the reports say of one rower over a piece's strokes.
import ./stroke { Gap, Refusal, Verdict }

pub data Tally { average: Average, counts: Counts }
pub data Counts { early: Size, late: Size, close: Size, unmeasured: Size }

pub type Average = early(Gap) | late(Gap) | too_close(Gap) | too_few(last_reason: Refusal)

// Takes a verdict for each stroke, oldest first.
pub fn sum_up(verdicts: [Verdict]) -> Tally {
  proved require not verdicts.is_empty()

  counts = Counts {
    early: verdicts.count(verdict => verdict is :early(_)),
    late: verdicts.count(verdict => verdict is :late(_)),
    close: verdicts.count(verdict => verdict is :refused(:too_close(_))),
    unmeasured: verdicts.count(verdict => verdict.gap() is none),
  }

  gaps = verdicts.filter_map(verdict => verdict.gap())
  if 2 * gaps.size < verdicts.size {
    latest = verdicts.last_where(verdict => verdict.gap() is none) else never
    :refused(reason) = latest else never
    return Tally { average: :too_few(reason), counts }
  }

  Tally { average: judge(mean(gaps)), counts }
}

// More strokes don't shrink the uncertainty, since a clock can be out the same way every time.
fn mean(gaps: [Gap]) -> Gap {
  proved require not gaps.is_empty()

  difference = gaps.sum(gap => gap.difference)
  uncertainty = gaps.sum(gap => gap.uncertainty)
  rounding = if difference % gaps.size == 0 { 0 } else { 1 }
  Gap {
    difference: difference / gaps.size,
    uncertainty: uncertainty.ceil_div(gaps.size) + rounding,
  }
}

fn judge(gap: Gap) -> Average {
  if gap.difference.abs() <= gap.uncertainty { return :too_close(gap) }
  if gap.difference < 0 { :early(gap) } else { :late(gap) }
}
