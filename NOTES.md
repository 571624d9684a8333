# Notes

## Rules that must always hold
1. The shelf life never runs past the point where any lot's bound first crosses the limit, so when lots
   can't be pooled, the worst lot sets it. With `--coverage`, that includes the tolerance bounds.
2. The shelf life is rounded down to whole months, and loses no month that the evidence supports.
3. Neither the shelf life nor the cap that's shown ever exceeds the allowed extension beyond any lot's
   data, as logged or as counted, even when the lots are pooled.
4. Lots share a slope, a whole line or (with `--scatter-alpha`) a scatter only when the tests allow it
   at the user's thresholds. A lot that stands alone has exactly the bound that it would have as the
   only lot in the file.
5. A projected stretch is never drawn or described as measured. For every line, band and bound in the
   trend plot, a stretch is measured only if it lies between its line's first and last measurements,
   both as logged and as counted. A pooled line has every lot's measurements.
6. Data that can't support a result is refused with a reason. No measurement is silently left out.
7. `--coverage` never lengthens the shelf life, and never changes the pooling.
8. The acceptance limit, like each value, is 0, or from 1e-100 to 1e100 in size.
9. With `--pull-window`, no measurement moves by more than the window, and none is lost or changes its
   lot or its value. Without it, none moves, and neither the report nor the figure mentions it.
10. Saving a figure never destroys a study. `--out` replaces an existing file only if it's empty or
    begins with `<svg`, as it stands once all the input has been read.

## Other rules

### Reading
- The text is UTF-8. Columns may come in any order and case, separated by commas, semicolons, tabs or
  bars (`|`). A second lot, month or value column is refused.
- Only wholly blank rows are skipped. They may have any number of cells, and come before the header.
- Inside quotes, a bare carriage return is a line break too. A quote that never closes gets the same
  message as one that closes on a later line.
- Lot names and headings are trimmed, lose their invisible characters, and have each run of spaces
  made one. But a name is refused if it has a direction mark (such as U+200E) anywhere, or a control
  character or a line separator that trimming doesn't remove. The case of a lot's name matters.
- A month is from 0 to 1200, and is cut to four decimal places before any pull window applies, so
  6.00001 isn't counted as moved. In the window and the extension, zeros after the fourth decimal place
  are ignored.

### The analysis
- Each lot needs two different months, after any pull window, and some lot needs a third measurement.
  Values that lie exactly on their lots' lines are refused, since a band of no width would claim
  certainty.
- With `--scatter-alpha` and several lots, each lot needs a third measurement and some scatter about
  its own line. The first that lacks either is refused by name.
- A single lot gets a result, with a caution. `--scatter-alpha` changes nothing for it.
- Measurements outside the limit raise a caution, and don't cut the result short.
- A bound that equals the limit is within it. One that's outside at month 0 supports no shelf life, even
  if it comes back inside, and even if the first measurement was later.
- Of lots that cross at the same hundredth, the worst is the one that's furthest outside the limit.
- If the bound and the cap allow the same whole months, the bound is named as the reason.
- The tolerance factor k is right to six significant digits, for confidences up to 0.9999.
- With `--coverage`, ten lots with 10,000 rows take at most three seconds, even if no bound crosses.

### The report and the figure
- The figure gives the same explanations and table as the report.
- A crossing is shown rounded down to a hundredth of a month. It's called measured only if both that
  month and the crossing itself are in the measured months.
- The cap's explanation gives the earliest last month of any lot, logged or counted, and says "tested
  early" if that's before every lot's counted last month. Of lots that tie, it names the file's first.
- The table shows 0 where the intercept, or the slope's change over the lot's counted months, is under
  a trillionth of that lot's largest value, ignoring signs.
- When lots stand alone, the table has a Scatter column, and the leftover errors show each lot's own
  two standard deviations, in its color and over its months.
- The month axis covers the data and the cap, and grows up to three times to show the first crossing.
  A later crossing is named at the plot's right edge.
- In both plots, lots that share exactly the same month are set side by side in the file's order,
  with their markers' centers within 10 pixels of it. At the left edge, they keep clear of the labels.
  That leaves room for three lots. More of them overlap in part.
- With `--coverage`, the figure has the bands for the mean, and each line's tolerance bound as a double
  line. The crossing's ring is on that bound.

### Saving
- `--out` replaces its file whole or not at all. A link is judged by the file that it leads to. If the
  data is bad too, it's the refusal of `--out` that's reported.
- `--out` may name a device. /dev/stdout, /dev/stderr, /dev/fd/1 and /dev/fd/2 count as devices, even
  when they're redirected to a file.
