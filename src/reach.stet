// How far the data reaches. A pull window can count a measurement at an age that no package
// reached, so a month is only reached if it is both as logged and as counted.
import ./study { Age, Span, Study, span_of }

// For each lot, the months over which its line isn't a projection.
pub fn measured_months(logged: Study, counted: Study, is_pooled: Bool) -> List<Span> {
  require logged.lots.size == counted.lots.size

  if is_pooled {
    all_lots = span_of(counted.measurements()).overlap(span_of(logged.measurements()))
    return List.filled(counted.lots.size, all_lots)
  }

  List.filled_by(
    counted.lots.size,
    lot => counted.lots[lot].span().overlap(logged.lots[lot].span()),
  )
}

pub type Ending =
  | all_together     // Every lot's data ends in the same month.
  | shortest_record  // Another lot's data goes on longer.
  | tested_early     // The last pull was tested before the month that it counts for.

// The lot whose data ends first, and its last month, from which the extension counts.
pub data DataEnd { lot: Size, month: Age, ending: Ending }

// The logged months count only if they end sooner than every lot's counted ones.
pub spec fn DataEnd.is_earliest_of(self, logged: Study, counted: Study) -> Bool {
  if @ending == :tested_early {
    ends_first(logged, @lot, @month) and (every lot in counted.lots { @month < lot.span().last })
  } else {
    ends_first(counted, @lot, @month) and (every lot in logged.lots { @month <= lot.span().last })
  }
}

// A last pull that was tested early mustn't gain any extension from being moved.
pub fn earliest_end(logged: Study, counted: Study) -> DataEnd {
  claim result.is_earliest_of(logged, counted)

  (logged_lot, logged_end) = first_to_end(logged)
  (lot, end) = first_to_end(counted)
  if logged_end < end {
    return DataEnd { lot: logged_lot, month: logged_end, ending: :tested_early }
  }

  is_shared = counted.lots.all(other => other.span().last == end)
  DataEnd { lot, month: end, ending: if is_shared { :all_together } else { :shortest_record } }
}

// Of lots that tie, it's the file's first.
spec fn ends_first(study: Study, first: Size, end: Age) -> Bool {
  first < study.lots.size
    and study.lots[first].span().last == end
    and (every lot in study.lots { end <= lot.span().last })
    and (every earlier in 0..first { end < study.lots[earlier].span().last })
}

fn first_to_end(study: Study) -> (Size, Age) {
  claim ends_first(study, result.0, result.1)

  first = study.lots.find_min_by(lot => lot.span().last) else panic("a study has a lot")
  (first, study.lots[first].span().last)
}
