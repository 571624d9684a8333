# Shelf Life Evidence Plot

Plots aging tests for several production lots, decides whether the lots can be pooled, and finds
where the bound, for the mean or for single packages, meets the acceptance limit. One SVG page shows
the trend lines and their bands, the first crossing, the leftover errors and the reasons for the
result.

## Running it

    stet build
    tmp/main examples/separate.csv --limit 1.5 --unit "N/15 mm" -o tmp/plot.svg

That saves the figure and prints [this report](examples/separate.txt). Without `-o`, it prints the
SVG. The three made-up studies in examples/ show each outcome of pooling.

`-o`, or `--out`, replaces an existing file only if it's empty or begins with `<svg`, as it stands once
all the input has been read. Any other file is left untouched, with no report and exit 2. That includes
a figure that an editor has saved with `<?xml` in front.

The input is CSV, from a file or from `-`, with a row for each package that was tested:

    lot,month,value
    A-2401,0,3.36
    A-2401,3,3.22

A point is always a decimal point, whatever separates the columns: `1.100` is 1.1, and never 1100.

A quote must close on its own line. A quoted cell with a line break is refused, even in the header or
a blank row, since it can't always be told from ditto marks (`"`) that hide the rows between them.

| Option | Default | Meaning |
|-|-|-|
| `--limit` | required | The acceptance limit |
| `--side` | `lower` | Whether that's a `lower` or an `upper` limit |
| `--confidence` | 0.95 | Of the one-sided bound. For one edge of a two-sided 95% band, give 0.975 |
| `--coverage` | | The share of packages that must pass, above 0.5 and at most 0.9999. Without it, the bound is for the mean |
| `--scatter-alpha` | | Lots share a scatter only if that test's p is above this. Without it, they always do |
| `--slope-alpha` | 0.25 | Lots share a slope if that test's p is above this |
| `--intercept-alpha` | 0.25 | They then share a whole line if that test's p is above this |
| `--max-extension` | 12 | The most months allowed beyond the data |
| `--max-factor` | 2 | The longest shelf life, as a multiple of the data. The tighter of these two applies |
| `--pull-window` | | A measurement this close to a whole month counts as taken at it. In months, above 0 and below 0.5, with at most four decimal places |
| `--title`, `--quantity`, `--unit` | | Labels |

With `--pull-window 0.25`, months 5.9 and 6.25 both count as month 6, and 6.2501 stays as it is. The
fits, the tests, the cautions, the table, the markers and the leftover errors use those months, and a
last line under the table says how many measurements moved. A lot that's left with only one month is
refused.

A line counts as measured only between its first and last measurements, both as logged and as counted.
So a last pull at 11.8 ends the solid line at 11.8, and one at 12.2 ends it at 12.

A projected stretch that's under 7 pixels long, as before a first pull at month 0.1, is a single dash,
so only its paler band marks it.

The window never lengthens the extension. If a lot's last pull was tested at month 11.8, the default
cap is 23.6 months and not 24, even when the bound sets the result, and the report says why.

It exits with 0 when it has a result, even if that's no shelf life, with 1 for data that it refuses,
2 for a wrong command, an unreadable file or a file that it won't replace, and 3 if it can't write.

## Method

1. With `--scatter-alpha`, Bartlett's test compares the lots' scatters about their own lines. If they
   differ, each lot stands alone, with its own line, scatter and degrees of freedom, and step 2 is
   skipped. That can shorten the result, or lengthen it if the worst lot is a quiet one.
2. An F test compares parallel lines with a separate line for each lot. If the lots can share a
   slope, a second compares one pooled line with the parallel lines.
3. Each lot's bound is the confidence bound for its mean. With `--coverage`, it's the tolerance bound,
   k times the scatter from the fitted value. Let d be that value's standard error over the scatter,
   and z the normal quantile of the coverage. Then k is d times the `--confidence` quantile of the
   noncentral t distribution, with the scatter's degrees of freedom and noncentrality z/d.
4. Each bound is followed from month 0, in hundredths of a month, until it leaves the limit.
5. The shelf life is the earliest crossing, or the extension cap if that's sooner, rounded down.

[NOTES.md](NOTES.md) has the finer rules.

## What's proved, and what's only tested

The proofs take the statistical formulas as given. They show which fits are compared and used, and
that the right result is drawn from them. They start from the measurements and thresholds as they were
read, and end at the result. Reading the file and the options is only tested, and so is printing or
drawing the result. [REVIEWS.md](REVIEWS.md) lists the bugs that have been found there.

Proved, about the pull window:
- A month that's within the window of a whole month, edge included, becomes that month. No other
  month moves, and none moves by more than the window.
- No measurement is lost, or changes its lot or its value. Without a window, none changes at all.
- A study gets the same result as if you had retyped its months, and is refused in the same cases.
  The exceptions are the months that count as measured, the cap, and a shelf life that would pass the
  extension beyond the logged months, which is cut short. The lines and bounds stay the same.

Below, months are the scheduled ones unless they're called logged.

Proved, for every study that gets a result:
- The shelf life is within the allowed extension beyond every lot's last measurement, both as it was
  logged and as it's counted.
- Unless it's 0, every lot's computed bound is within the limit at each hundredth of a month in it.
  With a coverage, that goes for its tolerance bound and for its bound for the mean.
- One more month would break one of those two rules, and the result records which. If it would break
  both, that's the bound.
- The cap is the tighter of the extension's two limits, counted from the lot whose data ends first.
  It goes by the logged months if they end sooner, so it never exceeds what any lot allows, as logged
  or as counted. Of lots that tie, the file's first is picked.
- Each lot's crossing is where its own bound first leaves the limit, within 200 years.
- No lot's bound crosses at an earlier hundredth than that of the lot that's picked as the worst. Of
  those that tie, none is further outside the limit, provided that the bounds are numbers.
- With a coverage, the pooling decision is the same as without it, and the shelf life is no longer.
- With a threshold for scatter, several lots share one exactly when the computed p-value of this
  study's test is above it. Without a threshold, or with one lot, there's no such test.
- A lot that stands alone has exactly the band and the bound that it gets as the only lot in a study.
- Lots that share a scatter share a slope, and then a line, exactly when the computed p-values are
  above the thresholds. The first compares this study's parallel and separate fits, and the second
  its pooled and parallel.
- Parallel lots have one slope and keep their own means. Pooled lots have one line, fitted to every
  measurement. Separate lots each have the line that they'd have alone.
- Each lot's band is around its own line, and uses the given confidence, and the chosen fit's scatter
  and degrees of freedom. Its tolerance bound is handed those and the given coverage. That its factor
  k is the right one for them is only tested.
- A line's measured months are those between its first measurement and its last, both as logged and as
  counted. A pooled line has every lot's measurements.
- Dividing a line into stretches leaves no gap or overlap. A measured stretch lies within the measured
  months, and a projected one outside them. The projected style has different dashes and a paler
  shade. That the figure divides each line at its measured months and draws each stretch in its style
  is only tested, and so is whether a crossing is called measured or projected.
- The figure and the report are handed the analysis of the study that was read.

Proved, about refusals:
- A limit that reaches the analysis is 0, or from 1e-100 to 1e100 in size. That one which is too small
  for a float, such as 1e-400, is refused and not read as 0 is only tested.
- A study is refused if a lot has only one month, if no lot has a third measurement, or if the computed
  scatter about the lots' own lines is no more than rounding noise. When scatter is tested, each lot
  must pass those checks by itself. The analysis refuses nothing else, except parallel or pooled lines
  that leave as little scatter.
- Refused data never reaches the step that saves or prints the figure, and a run fails if that step
  does.
- Nothing is saved until the check against overwriting has passed, and that check comes after all the
  input has been read. That it looks at the right file, and passes only one that's empty or a figure,
  is only tested.

It isn't proved that a run finishes without a panic. Some indexes and conversions are checked as the
program runs, and tests try it on extreme and damaged input.

Only tested:
- The arithmetic behind the lines, the scatter, the bounds, the F statistics and the p-values,
  including that a shared slope draws on every lot. It's compared with printed tables, numerical
  integration and a separate matrix regression, and with the truth in 2,000 simulated studies.
- Bartlett's statistic and its p-value, against the textbook's formula, printed tables and 2,000
  simulated studies.
- The factor k, which is solved for at a table of values of d and interpolated between them. It's
  compared with printed tables, with 30-digit integrals at the extremes, to eight digits, and with the
  truth in 1,000 simulated studies. In case its last digits err, a tolerance bound is held at or
  beyond the bound for the mean, and that's why a coverage provably never lengthens a shelf life.
- That ten lots with 10,000 rows take under three seconds with a coverage.
- How little scatter counts as rounding noise, and which intercepts and slopes the table shows as 0.
- The drawing, including that projected stretches are dashed and paler. The tests measure the finished
  SVG against its own axes, and set each line, band and bound beside the matrix regression's. They
  also check that the worst bound passes through the crossing's ring, that tolerance bounds are
  dashed where they're projected, and that lots which share a month stand side by side.
- The sentences and the table, including that they print the right part of the result.
- The count of measurements that the pull window moved, and that the report and the figure say nothing
  of a window unless there is one.
- Reading the CSV, including that no row is lost and that a quote closes on its own line, and turning
  the options into thresholds.
- The messages and exit codes, including which lot a refusal names, and saving the file.
