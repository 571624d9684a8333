import random
import ./crossing { Limit, Side, month_at }
import ./distributions
import ./samples { Level, Plan, at_least, study_of, testing_scatter }
import ./study { Lot, Measurement }
import ./textbook { Regression, regress }

fn differs(simpler: Regression, fuller: Regression) -> Bool {
  extra = simpler.freedom - fuller.freedom
  f = (simpler.squared_error / fuller.squared_error - 1.0) * F64(fuller.freedom) / F64(extra)
  extra > 0 and distributions.f_tail(f, extra, fuller.freedom) <= 0.25
}

// The spec's steps, with the usual thresholds, a month at a time.
fn expected_months(study: Study, least: F64) -> Int {
  var chosen = regress(study, :separate)
  for model in [trend.Model.parallel, trend.Model.pooled] {
    if differs(regress(study, model), chosen) { break }
    chosen = regress(study, model)
  }

  t = distributions.t_quantile(0.95, chosen.freedom)
  var month = 0
  loop {
    x = F64(month)
    for index, lot in study.lots {
      is_allowed = lot.measurements.any(m => x <= F64(m.month) + 12.0 and x <= F64(m.month) * 2.0)
      bound = chosen.mean(index, x) - t * chosen.standard_error(index, x)
      if not is_allowed or bound < least { return max(month - 1, 0) }
    }

    month += 1
  }
}

test "the shelf life matches a plain model" (plan: Plan, level: Level) {
  least = 7.0 + F64(level) * 0.5
  expect analyze(plan.study(), at_least(least)).shelf_life.months
    == expected_months(plan.study(), least)
}

test "mirroring the values and reversing the rows changes nothing" (plan: Plan) {
  lots = plan.study().lots.reversed().map(lot => Lot {
    name: lot.name,
    measurements: lot.measurements.reversed().map(m => Measurement { ..m, value: -m.value }),
  })

  mirrored = analyze(
    Study { lots },
    Criteria { ..at_least(0.0), limit: Limit { side: :upper, value: -8.5 } },
  )
  original = analyze(plan.study(), at_least(8.5))
  expect mirrored.decision.model() == original.decision.model()
  expect mirrored.shelf_life.months == original.shelf_life.months
  expect mirrored.shelf_life.crossings.reversed() == original.shelf_life.crossings
}

test "a stricter limit or more confidence never lengthens the shelf life" (plan: Plan) {
  stricter = each(at_least(9.0), Criteria { ..at_least(8.5), confidence: 0.99 })
  expect analyze(plan.study(), stricter).shelf_life.months
    <= analyze(plan.study(), at_least(8.5)).shelf_life.months
}

test "a young lot limits the extension, even when it's pooled" {
  found = analyze(study_of("A,0,10 A,12,10.1 A,24,9.9 B,0,10 B,3,10"), at_least(5.0))
  expect found.is_pooled() and found.youngest_lot().name == "B" and found.shelf_life.months == 6
}

test "at 95% confidence, one study in twenty overstates the true life" {
  var rng = random.new(1), overstated = 0
  for _ in 0..2000 {
    // The true mean reaches 8 at month 20.
    rows =
      [0, 3, 6, 9, 12, 18].map(month => "A,{month},{10.0 - 0.1 * F64(month) + 0.2 * rng.normal()}")
    crossing = analyze(study_of(rows.join(" ")), at_least(8.0)).shelf_life.first_crossing()
    if crossing.safe_steps() > 20 * steps_per_month { overstated += 1 }
  }

  expect 70 <= overstated <= 130  // That's 100, give or take three standard deviations.
}

test "lots stand alone exactly when their scatters differ, and otherwise go on as usual" (
  plan: Plan,
  has_coverage: Bool,
) {
  study = plan.study()
  criteria = Criteria { ..at_least(8.5), coverage: if has_coverage { 0.9 } else { none } }
  found = analyze(study, testing_scatter(criteria))
  scatters_differ = study.lots.size > 1
    and distributions.chi_square_tail(max(textbook.bartlett(study), 0.0), study.lots.size - 1)
      <= 0.5
  expect (found.decision is :alone) == scatters_differ
  if scatters_differ {
    own = study.lots.map(lot => analyze(Study { lots: [lot] }, criteria))
    expect found.bands == own.map(only => only.bands[0])
    expect found.shelf_life.crossings == own.map(only => only.shelf_life.first_crossing())
    expect found.shelf_life.months == own.map(only => only.shelf_life.months).min()
  } else {
    usual = analyze(study, criteria)
    expect found.decision == usual.decision and found.bands == usual.bands
    expect found.shelf_life == usual.shelf_life
  }
}

test "with a coverage, each lot crosses where the textbook's tolerance bound does" (
  plan: Plan,
  side: Side,
) {
  (value, outward) = if side == :lower { (7.0, -1.0) } else { (15.0, 1.0) }
  criteria = Criteria { ..at_least(0.0), limit: Limit { side, value }, coverage: 0.9 }
  found = analyze(plan.study(), criteria)
  expected = regress(found.study, found.decision.model())
  for lot, crossing in found.shelf_life.crossings {
    steps = crossing.safe_steps()
    for step in [0, steps / 2, max(steps - 1, 0), min(steps, 240_000)] {
      month = month_at(step)
      width = expected.tolerance_width(lot, month, 0.95, 0.9)
      excess = outward * (expected.mean(lot, month) - value) + width
      expect if step < steps { excess < 1e-8 * width } else { excess > -1e-8 * width }
    }
  }
}

test "a coverage never changes the pooling, and never delays a crossing" (plan: Plan, tests: Bool) {
  (confidence, coverage) = each((0.95, 0.99), (0.5000000000000001, 0.5000000000000001))
  var criteria = Criteria { ..at_least(8.5), confidence }
  if tests { criteria = testing_scatter(criteria) }
  for_mean = analyze(plan.study(), criteria)
  found = analyze(plan.study(), Criteria { ..criteria, coverage })
  expect found.decision == for_mean.decision and found.scatter_test == for_mean.scatter_test
  expect found.shelf_life.months <= for_mean.shelf_life.months
  for lot, crossing in found.shelf_life.crossings {
    expect crossing.safe_steps() <= for_mean.shelf_life.crossings[lot].safe_steps()
  }
}

test "of lots that cross together, the worst is the one whose tolerance bound is furthest out" {
  // A's band for the mean reaches lower than B's, but B's packages vary more.
  study = study_of("A,0,8.9 A,0,9.1 A,4,8.9 A,4,9.1 " + "B,0,8 B,0,12 B,4,8 B,4,12 ".repeat(20))
  criteria = testing_scatter(at_least(20.0))
  expect analyze(study, criteria).worst_lot().name == "A"
  expect analyze(study, Criteria { ..criteria, coverage: 0.99 }).worst_lot().name == "B"
}

test "at 90% confidence, one study in ten overstates how long 95% of the packages pass" {
  set_time_limit(120s)
  var rng = random.new(1), overstated = 0
  criteria = Criteria { ..at_least(8.0 - 0.2 * 1.644854), confidence: 0.9, coverage: 0.95 }
  for _ in 0..1000 {
    // The true mean reaches 8 at month 20, and then 5% of the packages are under the limit.
    rows =
      [0, 3, 6, 9, 12, 18].map(month => "A,{month},{10.0 - 0.1 * F64(month) + 0.2 * rng.normal()}")
    crossing = analyze(study_of(rows.join(" ")), criteria).shelf_life.first_crossing()
    if crossing.safe_steps() > 20 * steps_per_month { overstated += 1 }
  }

  expect 72 <= overstated <= 128  // That's 100, give or take three standard deviations.
}

test "with a pull window, the analysis is that of the months as they'd be retyped" (
  plan: Plan,
  least: Level,
  has_options: Bool,
) {
  (logged, retyped) = (plan.logged(), plan.study())
  (taken, due) = (logged.measurements(), retyped.measurements())
  moved = List.filled_by(due.size, i => taken[i].month - due[i].month).count(offset => offset != 0)

  var criteria = at_least(5.0 + F64(least))
  if has_options {
    criteria = testing_scatter(Criteria { ..criteria, coverage: 0.9 })
  }

  expected = analyze(retyped, criteria)
  found = analyze(logged, Criteria { ..criteria, pull_window: 0.25 })
  expect found.study == retyped and found.moved == moved
  expect found.scatter_test == expected.scatter_test and found.decision == expected.decision
  expect found.bands == expected.bands

  // The extension still looks at the logged months.
  var months = expected.shelf_life.months, cap = expected.shelf_life.cap
  for lot in logged.lots {
    last = lot.span().last
    cap = min(cap, min(last + 12, last * 2))
    while F64(months) > F64(cap) { months -= 1 }
  }

  var life = ShelfLife { ..expected.shelf_life, months, cap }
  if months < expected.shelf_life.months { life.limited_by = :extension }
  expect found.shelf_life == life
}

test "a pull window gains no extension from a last pull that was early or late" {
  (last, extension, cap) = each(
    ("11.8", Extension { months: 12, factor: 2 }, "23.6"),
    ("11.9999", Extension { months: 12, factor: 1000 }, "23.9999"),
    ("11.8", Extension { months: 0, factor: 2 }, "11.8"),
    ("11.8", Extension { months: 1200, factor: 10 }, "118"),
    ("12.2", Extension { months: 1200, factor: 10 }, "120"),
    // The early pull costs no whole month here, but the cap still counts from it.
    ("11.8", Extension { months: 12.5, factor: 1000 }, "24.3"),
  )
  study = study_of("A,0,10 A,0,10.2 A,12,11 A,12,11.2 B,0,10 B,0,10.2 B,{last},11 B,{last},11.2")
  found = analyze(study, Criteria { ..at_least(1.0), extension, pull_window: 0.25 })
  expect "{F64(found.shelf_life.cap)}" == cap
  expect found.shelf_life.months == found.shelf_life.cap.to_int(:floor)
}
