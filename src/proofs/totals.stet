// Why a block's steps are those of the plain count.
part of totals

spec fn climb_of(run_cm: u32, baseline: Baseline) -> Int {
  opaque

  if baseline.length_cm <= run_cm { return baseline.rise_mm }
  (100 * Int(run_cm) * baseline.rise_mm).ceil_div(baseline.length_cm)
}

proof fn guess_is_right(guess: Int, run_cm: u32, baseline: Baseline) {
  spec excess = guess * baseline.length_cm - 100 * Int(baseline.rise_mm) * run_cm

  require run_cm < baseline.length_cm, 0 <= excess < baseline.length_cm

  claim guess == climb_of(run_cm, baseline)
}

proof fn step_is_plain(
  step: Step,
  baseline: Baseline,
  rows: [Measurement],
  row: Int,
  thresholds: Thresholds,
) {
  require 0 <= row < rows.size - 1, baseline.is_of(rows, row, thresholds.grade_over)

  spec a = rows[row]
  spec b = rows[row + 1]
  spec is_aligned =
    tread.is_aligned(tread.skew(a.bearing, a.aspect), tread.skew(b.bearing, b.aspect), thresholds)

  require step.from == a.distance, step.to == b.distance
  require step.climb_units == climb_of(step.run_cm(), baseline)
  require (step.unit is :hundredth) == (baseline.length_cm > step.run_cm())
  require step.is_steep == tread.is_steep(baseline.rise_mm, baseline.length_cm, thresholds)
  require step.is_on_fall_line == (is_aligned and tread.is_sloped(a.slope, b.slope))

  claim step == plain_count.step_at(rows, row, thresholds)
}
