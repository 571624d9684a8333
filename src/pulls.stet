// Counts a measurement that was taken close to a whole month as taken at that month.
import ./study { Age, Lot, Measurement, Months, Study }

// Since it's below half a month, no measurement is within it of two whole months.
pub type Window = Months where 0 < it < 0.5, "must be above 0 and below 0.5"

fn scheduled_month(logged: Age, window: Window) -> Age {
  // It moves to any whole month that's within the window, edge included, and never anywhere else.
  claim every month in 0..=1200 {
    if (month * 10_000 - logged.units).abs() <= window.units { result.units == month * 10_000 }
  }

  claim result == logged or result.units % 10_000 == 0
  claim (result - logged).abs() <= window

  whole = logged.round(0, :half_up) else panic("an age is small")
  if (whole - logged).abs() <= window { whole } else { logged }
}

fn lot_on_schedule(logged: Lot, window: Window) -> Lot {
  measurements = logged.measurements.map(taken => {
    Measurement { ..taken, month: scheduled_month(taken.month, window) }
  })

  Lot { name: logged.name, measurements }
}

pub fn on_schedule(logged: Study, window: Window?) -> Study {
  claim if window is none { identical(result, logged) }

  // No measurement is lost, or changes its lot or its value, or moves by more than the window.
  claim result.lots.size == logged.lots.size
  claim every i, lot in logged.lots {
    result.lots[i].name == lot.name and result.lots[i].measurements.size == lot.measurements.size
  }

  claim if window is some(width) {
    every i, lot in logged.lots {
      every j, taken in lot.measurements {
        counted = result.lots[i].measurements[j]
        identical(counted.value, taken.value)
          and (counted.month - taken.month).abs() <= width
          and counted.month == scheduled_month(taken.month, width)
      }
    }
  }

  width = window else return logged
  Study { lots: logged.lots.map(lot => lot_on_schedule(lot, width)) }
}

pub fn count_moved(logged: Study, window: Window?) -> Int {
  width = window else return 0
  logged.lots.sum(lot => {
    lot.measurements.count(taken => scheduled_month(taken.month, width) != taken.month)
  })
}
