// Counts a measurement that was taken close to a whole month as taken at that month.
import ./study { Age, Lot, Measurement, Months, Study }

// Since it's below half a month, no measurement is within it of two whole months.
pub type Window = Months where 0 < it < 0.5, "must be above 0 and below 0.5"

fn scheduled_month(logged: Age, window: Window) -> Age {
  whole = logged.round(0, :half_up) else panic("an age is small")
  if (whole - logged).abs() <= window { whole } else { logged }
}

fn lot_on_schedule(logged: Lot, window: Window) -> Lot {
  measurements = logged.measurements.map(taken => {
    Measurement { ..taken, month: scheduled_month(taken.month, window) }
  })

  Lot { name: logged.name, measurements }
}

pub fn on_schedule(logged: Study, window: Window?) -> Study {
  width = window else return logged
  Study { lots: logged.lots.map(lot => lot_on_schedule(lot, width)) }
}

pub fn count_moved(logged: Study, window: Window?) -> Int {
  width = window else return 0
  logged.lots.sum(lot => {
    lot.measurements.count(taken => scheduled_month(taken.month, width) != taken.month)
  })
}
