# Notes

## Open questions
SPEC.md names no standard. Where it's silent, the program follows the method of ICH Q1E.

- **Where does "the data" end when lots were followed for different times?** The allowed extension
  counts from the last month of the lot that was followed for the *shortest* time, even when the
  lots are pooled. That's the safer reading, but one young lot can shorten the result a great deal.
- **Do lots that can't be pooled still share one estimate of scatter?** Here they do, as in Q1E. A
  lot that's much noisier than the rest then gets a narrower band than it would have alone.
- **Is the bound for the mean, or for single packages?** For the mean, since the spec says
  "confidence". Measurements outside the limit raise a caution, and don't cut the result short.

## Rules that must always hold
1. The shelf life never runs past the point where a confidence bound first crosses the limit.
2. The shelf life is rounded down to whole months, and loses no month that the evidence supports.
3. The shelf life never exceeds the allowed extension beyond any lot's data.
4. Lots share a slope, or a whole line, only when the tests allow it at my thresholds.
5. When lots can't be pooled, the worst lot sets the result.
6. A projected stretch is never drawn like a measured one.
7. Data that can't support a result is refused with a reason. No row is silently left out.
