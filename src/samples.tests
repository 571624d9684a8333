// Studies that the tests share.
import random
import ./crossing { Limit }
import ./evidence { Criteria }
import ./pooling { Levels }
import ./shelf_life { Extension }
import ./significance { Alpha }
import ./study { Months, Study }
import ./study_csv { read_study }
import ./trend { Band, Line }

// Reads rows that are separated by spaces.
pub fn study_of(rows: Str) -> Study { read_study("lot,month,value\n" + rows.replace(" ", "\n")) }

// The line is 10 - month / 2, and each value is 1 away from it.
pub const lot_a = "A,0,9 A,0,11 A,4,7 A,4,9"

// With a window of 0.45, both the first pull and the last count at months that no package reached.
pub const inward_pulls = "A,0.4,2.88 A,0.4,2.84 A,0.4,2.93 A,1,2.61 A,1,2.65 A,1,2.65 "
  + "A,2,2.3 A,2,2.5 A,2,2.28 A,2.6,2.21 A,2.6,2.19 A,2.6,2.3"

pub type Level = Int where 0 <= it <= 5

// With so few levels, generated lots often have the same slope, or the same line.
pub data LotPlan { start: Level, decline: Level, first_pull: Level, extra_pulls: Level }

pub data Plan { first: LotPlan, others: [LotPlan?; 3], noise: Level, seed: u16 }

// Values start from 10 to 12.5, and lose up to 0.2 a month. At the least decline, they rise.
pub fn Plan.study(self) -> Study {
  var rng = random.new(@seed), rows = "", lots: List<LotPlan> = [@first]
  lots.append(@others.filter_map(lot => lot))
  for index, lot in lots {
    for pull in 0..3 + lot.extra_pulls {
      month = F64(lot.first_pull) * 0.5 + F64(pull) * 3.0
      trend = 10.0 + F64(lot.start) * 0.5 - F64(lot.decline - 1) * 0.05 * month
      for _ in 0..1 + rng.below(2) {
        rows.add("L{index},{month},{trend + rng.normal() * 0.1 * F64(1 + @noise * @noise)} ")
      }
    }
  }

  study_of(rows)
}

// The same study, with each pull that's due at a whole month logged up to 0.25 months from it.
pub fn Plan.logged(self) -> Study {
  var rng = random.new(@seed), logged = @study()
  for edit lot in logged.lots {
    for edit taken in lot.measurements {
      offset = Months.units(1250 * (rng.below(5) - 2))
      if taken.month.units % 10_000 == 0 and taken.month + offset >= 0 { taken.month += offset }
    }
  }

  logged
}

// The first and last months that a lot's line was measured at, both as logged and as counted.
pub fn measured_months(logged: Study, counted: Study, lot: Size, is_pooled: Bool) -> (F64, F64) {
  var first = 0.0, last = F64.infinity()
  for study in [logged, counted] {
    basis = if is_pooled { study.measurements() } else { study.lots[lot].measurements }
    months = basis.map(taken => F64(taken.month)).sorted()
    (first, last) = (max(first, months[0]), min(last, months[months.size - 1]))
  }

  (first, last)
}

// At the default level, about half of all generated studies have their lots stand alone.
pub fn testing_scatter(criteria: Criteria, level: Alpha = 0.5) -> Criteria {
  Criteria { ..criteria, levels: Levels { ..criteria.levels, scatter: level } }
}

// A band whose edges are `flare` × √(9 + month²) from its line.
pub fn band_of(start: F64, slope: F64, flare: F64 = 0.0) -> Band {
  line = Line { count: 1, mean_month: 0.0, mean_value: start, slope, month_spread: 9.0 }
  Band { line, scatter: flare, freedom: 2, t_times_scatter: 3.0 * flare }
}

// The usual thresholds, with a lower limit.
pub fn at_least(value: F64) -> Criteria {
  Criteria {
    limit: Limit { side: :lower, value },
    confidence: 0.95,
    levels: Levels { slope: 0.25, intercept: 0.25 },
    extension: Extension { months: 12, factor: 2 },
  }
}
