// Tests what the lots may share, and gives each lot the band that follows from that.
import ./distributions
import ./pooling { Decision, Levels }
import ./scatter { ScatterTest }
import ./study { Study }
import ./tolerance { Coverage }
import ./trend { Band, Confidence }

pub data ChosenBands {
  scatter_test: ScatterTest?,
  decision: Decision,
  bands: List<Band>,  // One for each lot.
}

pub fn choose_bands(
  study: Study,
  levels: Levels,
  confidence: Confidence,
  coverage: Coverage?,
) -> ChosenBands {
  // Only a fit refuses a study, and pooling never rescues lots that couldn't be fitted apart.
  spec tests_scatter = levels.scatter is not none and study.lots.size > 1
  claim if trend.can_fit(study) and (not tests_scatter or scatter.can_fit_each(study)) { succeeds }
  claim if succeeds { trend.fit(study, :separate) returns _ }
  claim if succeeds and tests_scatter { scatter.can_fit_each(study) }

  // Each lot has a band, from the model that the tests of this study allow.
  claim if succeeds {
    result.decision.is_about(study) and result.decision.follows(levels)
  }

  claim if succeeds { (result.decision is :single_lot) == (study.lots.size == 1) }
  claim if succeeds and result.decision is not :alone {
    identical(result.bands, trend.fit(study, result.decision.model()).bands(confidence, coverage))
  }

  // On request, several lots share a scatter exactly when this study's test allows it.
  claim if succeeds and not tests_scatter {
    result.scatter_test is none and result.decision is not :alone
  }

  claim if succeeds and levels.scatter is some(level) and study.lots.size > 1 {
    result.scatter_test is some(test)
      and identical(test, scatter.bartlett(study, level))
      and (result.decision is not :alone) == (test.significance.p > level)
  }

  claim if succeeds and result.decision is :alone {
    every i, lot in study.lots {
      identical(result.bands[i], trend.fit(lot.alone(), :separate).bands(confidence, coverage)[0])
    }
  }

  claim if succeeds { result.bands.size == study.lots.size }

  // A coverage adds a tolerance bound to every band, and leaves its edges as they are.
  claim if succeeds {
    every band in result.bands { (band.factors is none) == (coverage is none) }
  }

  claim if succeeds {
    every i, band in result.bands { has_edges_of(band, study, result.decision, i, confidence) }
  }

  scatter_test: ScatterTest? = if levels.scatter is some(level) and study.lots.size > 1 {
    scatter.bartlett(study, level)
  } else {
    none
  }

  decision = pooling.decide(study, levels, scatter_test)
  bands = if decision is :alone {
    own_bands(study, confidence, coverage)
  } else {
    trend.fit(study, decision.model()).bands(confidence, coverage)
  }

  ChosenBands { scatter_test, decision, bands }
}

fn own_bands(study: Study, confidence: Confidence, coverage: Coverage?) -> List<Band> {
  claim succeeds == scatter.can_fit_each(study)
  claim if succeeds { result.size == study.lots.size }
  claim if succeeds {
    every i, lot in study.lots {
      identical(result[i], trend.fit(lot.alone(), :separate).bands(confidence, coverage)[0])
    }
  }

  claim if succeeds {
    every i, band in result {
      has_edges_of(band, study, :alone, i, confidence)
        and (band.factors is none) == (coverage is none)
    }
  }

  study.lots.map(lot => scatter.own_fit(lot).bands(confidence, coverage)[0])
}

spec fn has_edges_of(
  band: Band,
  study: Study,
  decision: Decision,
  lot: Int,
  confidence: Confidence,
) -> Bool {
  (fitted, place) = if decision is :alone { (study.lots[lot].alone(), 0) } else { (study, lot) }
  trend.fit(fitted, decision.model()) returns fit
    and identical(band.line, fit.lines[place])
    and identical(
      band.t_times_scatter,
      distributions.t_quantile(confidence, fit.freedom) * fit.scatter(),
    )
}
