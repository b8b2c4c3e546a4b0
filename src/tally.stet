// Sums up what the reports say of one rower over a piece's strokes.
import ./oar { max_catches }
import ./stroke { Gap, Refusal, Verdict }

pub data Tally { average: Average, counts: Counts }
pub data Counts { early: Size, late: Size, close: Size, unmeasured: Size }

pub type Average = early(Gap) | late(Gap) | too_close(Gap) | too_few(last_reason: Refusal)

spec fn total_difference(verdicts: [Verdict]) -> Int {
  verdicts.sum(verdict => verdict.gap()?.difference else 0)
}

spec fn total_uncertainty(verdicts: [Verdict]) -> Int {
  verdicts.sum(verdict => verdict.gap()?.uncertainty else 0)
}

// Whether `gap` is the mean of `count` differences, rounded toward zero, and of their
// uncertainties, rounded up and with a microsecond added if the difference was rounded.
spec fn is_mean(gap: Gap, difference: Int, uncertainty: Int, count: Int) -> Bool {
  count > 0
    and gap.difference == difference / count
    and gap.uncertainty == uncertainty.ceil_div(count) + if difference % count == 0 { 0 } else { 1 }
}

// Whether this is the tally of these verdicts, by the coach's rules.
pub spec fn Tally.sums_up(self, verdicts: [Verdict]) -> Bool {
  measured = verdicts.count(verdict => verdict.has_figures())
  is_counted = @counts.early == verdicts.count(verdict => verdict is :early(_))
    and @counts.late == verdicts.count(verdict => verdict is :late(_))
    and @counts.close == verdicts.count(verdict => verdict is :refused(:too_close(_)))
    and @counts.unmeasured == verdicts.size - measured
  is_averaged = match @average {
    :too_few(reason) => 2 * measured < verdicts.size
      and verdicts.find_last_where(verdict => not verdict.has_figures()) is some(latest)
      and verdicts[latest] == :refused(reason)
    :early(gap) | :late(gap) | :too_close(gap) => 2 * measured >= verdicts.size
      and is_mean(gap, total_difference(verdicts), total_uncertainty(verdicts), measured)
      and (@average is :early(_)) == (gap.difference < -gap.uncertainty)
      and (@average is :late(_)) == (gap.difference > gap.uncertainty)
  }

  is_counted and is_averaged
}

// Whether the average is true of a rower whose real lags add up to `total` over `count` strokes.
pub spec fn Average.is_true_of(self, total: Int, count: Int) -> Bool {
  is_measured = match self {
    :early(gap) | :late(gap) | :too_close(gap) =>
      count > 0 and (total - count * gap.difference).abs() <= count * gap.uncertainty
    :too_few(_) => true
  }

  is_measured and (if self is :early(_) { total < 0 }) and (if self is :late(_) { total > 0 })
}

// Whether each measured stroke's lag is within its uncertainty. The others are left out, as zeros.
pub spec fn fit(verdicts: [Verdict], lags: [Int]) -> Bool {
  lags.size == verdicts.size and every i in 0..lags.size {
    match verdicts[i].gap() {
      some(gap) => (lags[i] - gap.difference).abs() <= gap.uncertainty
      none => lags[i] == 0
    }
  }
}

// If each stroke's figures are true, so is the average, even if every error is the same way.
pub proof fn is_fair(tally: Tally, verdicts: [Verdict], lags: [Int]) {
  require tally.sums_up(verdicts), fit(verdicts, lags)
  claim tally.average.is_true_of(lags.sum(), verdicts.count(verdict => verdict.has_figures()))

  errors_add_up(verdicts, lags)
}

proof fn errors_add_up(verdicts: [Verdict], lags: [Int]) {
  require fit(verdicts, lags)
  claim (lags.sum() - total_difference(verdicts)).abs() <= total_uncertainty(verdicts)

  if lags.size > 0 {
    errors_add_up(verdicts[..lags.size - 1], lags[..lags.size - 1])
  }
}

// Of the reasons why strokes were unmeasured, only the latest matters to a tally.
pub proof fn ignores_earlier_reasons(tally: Tally, given: [Verdict], exact: [Verdict]) {
  require tally.sums_up(given), given.size == exact.size
  require every i in 0..given.size {
    given[i] == exact[i] or not (given[i].has_figures() or exact[i].has_figures())
  }

  require if exact.find_last_where(verdict => not verdict.has_figures()) is some(latest) {
    given[latest] == exact[latest]
  }

  claim tally.sums_up(exact)

  same_totals(given, exact)
}

proof fn same_totals(a: [Verdict], b: [Verdict]) {
  require a.size == b.size
  require every i in 0..a.size {
    a[i] == b[i] or not (a[i].has_figures() or b[i].has_figures())
  }

  claim a.count(verdict => verdict.has_figures()) == b.count(verdict => verdict.has_figures())
  claim a.count(verdict => verdict is :early(_)) == b.count(verdict => verdict is :early(_))
  claim a.count(verdict => verdict is :late(_)) == b.count(verdict => verdict is :late(_))
  claim a.count(verdict => verdict is :refused(:too_close(_)))
    == b.count(verdict => verdict is :refused(:too_close(_)))
  claim total_difference(a) == total_difference(b), total_uncertainty(a) == total_uncertainty(b)

  if a.size > 0 { same_totals(a[..a.size - 1], b[..b.size - 1]) }
}

// Takes a verdict for each stroke, oldest first.
pub fn sum_up(verdicts: [Verdict]) -> Tally {
  proved require 1 <= verdicts.size <= max_catches
  proved require every verdict in verdicts { verdict.is_within_stroke() }
  claim result.sums_up(verdicts)

  counts = Counts {
    early: verdicts.count(verdict => verdict is :early(_)),
    late: verdicts.count(verdict => verdict is :late(_)),
    close: verdicts.count(verdict => verdict is :refused(:too_close(_))),
    unmeasured: verdicts.count(verdict => verdict.gap() is none),
  }

  gaps = verdicts.filter_map(verdict => verdict.gap())
  if 2 * gaps.size < verdicts.size {
    latest = verdicts.last_where(verdict => verdict.gap() is none) else never
    :refused(reason) = latest else never
    return Tally { average: :too_few(reason), counts }
  }

  Tally { average: judge(mean(gaps)), counts }
}

// More strokes don't shrink the uncertainty, since a clock can be out the same way every time.
fn mean(gaps: [Gap]) -> Gap {
  proved require 1 <= gaps.size <= max_catches
  proved require every gap in gaps { gap.difference.abs() + gap.uncertainty < 500_000 }
  claim is_mean(
    result,
    gaps.sum(gap => gap.difference),
    gaps.sum(gap => gap.uncertainty),
    gaps.size,
  )

  difference = gaps.sum(gap => gap.difference)
  uncertainty = gaps.sum(gap => gap.uncertainty)
  rounding = if difference % gaps.size == 0 { 0 } else { 1 }
  Gap {
    difference: difference / gaps.size,
    uncertainty: uncertainty.ceil_div(gaps.size) + rounding,
  }
}

fn judge(gap: Gap) -> Average {
  if gap.difference.abs() <= gap.uncertainty { return :too_close(gap) }
  if gap.difference < 0 { :early(gap) } else { :late(gap) }
}
