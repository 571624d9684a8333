# Notes

## Open questions
SPEC.md names no standard. Where it's silent, the program follows the method of ICH Q1E.

- **Where does "the data" end when lots were followed for different times?** The allowed extension
  counts from the last month of the lot that was followed for the *shortest* time, even when the
  lots are pooled. That's the safer reading, but one young lot can shorten the result a great deal:
  adding a 3-month lot to examples/pooled.csv takes it from 30 months to 6.
- **Do lots that can't be pooled still share one estimate of scatter?** Here they do, as in Q1E. A
  lot that's much noisier than the rest then gets a narrower band than it would have alone. In one
  trial, a lot that supports 23 months alone was given 26 as the worst of three.
- **Is the bound for the mean, or for single packages?** For the mean, since the spec says
  "confidence". Measurements outside the limit raise a caution, and don't cut the result short.
- **Can a point ever separate thousands?** Here `1.100` is always 1.1. Spreadsheets that export with
  semicolons may mean 1100. Refusing it there would also refuse honest values with three places.

## Rules that must always hold
1. The shelf life never runs past the point where a confidence bound first crosses the limit.
2. The shelf life is rounded down to whole months, and loses no month that the evidence supports.
3. The shelf life never exceeds the allowed extension beyond any lot's data.
4. Lots share a slope, or a whole line, only when the tests allow it at my thresholds.
5. When lots can't be pooled, the worst lot sets the result.
6. A projected stretch is never drawn like a measured one.
7. Data that can't support a result is refused with a reason. No measurement is silently left out.

## Other rules
- Columns may come in any order and case, and others are ignored. Commas, semicolons, tabs or bars
  (`|`) separate them. The text is UTF-8, and numbers use a decimal point. A second lot, month or
  value column is refused.
- Only wholly blank rows are skipped. They may have any number of cells, and come before the header.
- A quoted cell may have several lines. If two lines of one row each look like a whole row, as they
  do between ditto marks (`"`), the file is refused.
- Lot names and headings are trimmed, lose their invisible characters, and have each run of spaces
  made one. The case of a lot's name matters.
- A month is from 0 to 1200, and is cut to four decimal places. A value or a limit is 0, or from
  1e-100 to 1e100 in size. The extension is at most 1200 months, and its factor is from 1 to 1000.
- Each lot needs two different months, and some lot needs a third measurement. Values that lie
  exactly on their lots' lines are refused, since a band of no width would claim certainty.
- A single lot gets a result, with a caution.
- A bound that equals the limit is within it. A p-value that equals its threshold forbids sharing.
- A bound that's outside the limit at month 0 supports no shelf life, even if it comes back inside,
  and even if the first measurement was later.
- A crossing is shown rounded down to a hundredth of a month, and is looked for up to 200 years.
- Of lots that cross at the same hundredth, the worst is the one that's furthest outside the limit.
- The month axis covers the data and the cap, and grows up to three times to show the first crossing.
  A later crossing is named at the plot's right edge.
- The months before a line's first measurement are projected too. A pooled line counts as measured
  from the earliest measurement of any lot to the latest.
- `--out` replaces its file whole or not at all, and refuses a file whose header has the columns
  lot, month and value, even if that file isn't the input.
