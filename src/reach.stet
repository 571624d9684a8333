// How far the data reaches. A pull window can count a measurement at an age that no package
// reached, so a month is only reached if it is both as logged and as counted.
import ./study { Age, Span, Study, span_of }

// For each lot, the months over which its line isn't a projection.
pub fn measured_months(logged: Study, counted: Study, is_pooled: Bool) -> List<Span> {
  require logged.lots.size == counted.lots.size

  if is_pooled {
    all_lots = span_of(counted.measurements()).overlap(span_of(logged.measurements()))
    return List.filled(counted.lots.size, all_lots)
  }

  List.filled_by(
    counted.lots.size,
    lot => counted.lots[lot].span().overlap(logged.lots[lot].span()),
  )
}

// The lot whose data ends first, and its last month, from which the extension counts.
pub data DataEnd { lot: Size, month: Age }

// The logged months count only if they end sooner than every lot's counted ones.
pub spec fn DataEnd.is_earliest_of(self, logged: Study, counted: Study) -> Bool {
  if every lot in counted.lots { @month < lot.span().last } {
    ends_first(logged, @lot, @month)
  } else {
    ends_first(counted, @lot, @month) and (every lot in logged.lots { @month <= lot.span().last })
  }
}

// A last pull that was tested early mustn't gain any extension from being moved.
pub fn earliest_end(logged: Study, counted: Study) -> DataEnd {
  claim result.is_earliest_of(logged, counted)

  (as_logged, as_counted) = (first_to_end(logged), first_to_end(counted))
  if as_logged.month < as_counted.month { as_logged } else { as_counted }
}

// Of lots that tie, it's the file's first.
spec fn ends_first(study: Study, first: Size, end: Age) -> Bool {
  first < study.lots.size
    and study.lots[first].span().last == end
    and (every lot in study.lots { end <= lot.span().last })
    and (every earlier in 0..first { end < study.lots[earlier].span().last })
}

fn first_to_end(study: Study) -> DataEnd {
  claim ends_first(study, result.lot, result.month)

  first = study.lots.find_min_by(lot => lot.span().last) else panic("a study has a lot")
  DataEnd { lot: first, month: study.lots[first].span().last }
}
