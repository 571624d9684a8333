# Shelf Life Evidence Plot

This command works out the shelf life that an aging study supports, for example of the seals on stored
packages. You give it measurements from several production lots, and an acceptance limit. It fits trend
lines, decides whether the lots can be pooled, and finds where the confidence bound meets the limit.
One SVG page shows the lines and their bands, the first crossing, the leftover errors and the reasons
for the result.

## Running it

From the project's folder, build the program and run it on an example:

    stet build
    tmp/main examples/separate.csv --limit 1.5 --unit "N/15 mm" -o tmp/plot.svg

That saves the figure as tmp/plot.svg, and prints [a report](examples/separate.txt) that begins:

    Shelf life: 27 months
    The lots cannot be pooled, so it is set by the worst lot, B-2412.

Without `-o`, it prints the SVG and no report. The three made-up studies in examples/ show each outcome
of pooling.

The input is a CSV file, or `-` for standard input, with a row for each package that was tested:

    lot,month,value
    A-2401,0,3.36
    A-2401,3,3.22

| Option | Default | Meaning |
|-|-|-|
| `--limit` | required | The acceptance limit |
| `--side` | `lower` | Whether that's a `lower` or an `upper` limit |
| `--confidence` | 0.95 | The confidence of the one-sided bound. For one edge of a two-sided 95% band, give 0.975 |
| `--coverage` | | The share of packages that must pass, above 0.5 and at most 0.9999. Without it, the bound is for the mean |
| `--scatter-alpha` | | Lots share a scatter only if that test's p is above this. Without it, they always do |
| `--slope-alpha` | 0.25 | Lots share a slope if that test's p is above this |
| `--intercept-alpha` | 0.25 | They then share a whole line if that test's p is above this |
| `--max-extension` | 12 | The most months allowed beyond the data, up to 1200 |
| `--max-factor` | 2 | The longest shelf life, as a multiple of the data, from 1 to 1000. The tighter of these two sets the cap |
| `--pull-window` | | A measurement this close to a whole month counts as taken at it. It's in months, above 0 and below 0.5, with at most four decimal places |
| `--title`, `--quantity`, `--unit` | | The figure's labels |
| `-o`, `--out` | | The file in which to save the figure |

The program exits with 0 when it has a result, even if that's no shelf life, and with 1 for data that
it refuses. It exits with 2 for a wrong command, an unreadable file or a file that it won't replace,
and with 3 if it can't write.

## Check your data first

The program takes the data as given, and the trend as straight. So look at the figure, and above all at
its leftover errors, before you rely on the number.

- One wild value can pool lots that differ. In examples/separate.csv, typing 19.7 for 1.97 turns 27
  months into 32.
- A mistyped month, such as 120 for 12, can lift the cap.
- Rows that are pasted twice count twice.
- Only the columns `lot`, `month` and `value` are read, so one called `value 2` is ignored.
- A shelf life can run past a pull at which every package failed, with only the usual caution about
  measurements outside the limit.

## Limits

- `--out` replaces an existing file only if it's empty or begins with `<svg`, as it stands once all the
  input has been read. Any other file is left untouched, with no report and exit 2. That includes a
  figure that an editor has saved with `<?xml` in front.
- A quote must close on its own line. A quoted cell with a line break is refused, even in the header or
  a blank row, since it can't always be told from ditto marks (`"`) that hide the rows between them.
- A point is always a decimal point, whatever separates the columns: `1.100` is 1.1, and never 1100.
- Projected stretches are dashed, but one that's under 7 pixels long, as before a first pull at month
  0.1, is a single dash. Only its paler band then marks it.

## Method

Where [the brief](SPEC.md) is silent, the program follows ICH Q1E. [NOTES.md](NOTES.md) has the finer
rules.

1. With `--scatter-alpha`, Bartlett's test compares the lots' scatters about their own lines. If they
   differ, each lot stands alone, with its own line, scatter and degrees of freedom, and step 2 is
   skipped. That can shorten the result, or lengthen it if the worst lot is a quiet one.
2. An F test compares parallel lines with a separate line for each lot. If the lots can share a
   slope, a second compares one pooled line with the parallel lines.
3. Each lot's bound is the confidence bound for its mean. With `--coverage`, it's the tolerance bound,
   k times the scatter from the fitted value. Let d be that value's standard error over the scatter,
   and z the normal quantile of the coverage. Then k is d times the `--confidence` quantile of the
   noncentral t distribution, with the scatter's degrees of freedom and noncentrality z/d.
4. Each bound is followed from month 0, in hundredths of a month and for up to 200 years, until it
   leaves the limit.
5. The shelf life is the earliest crossing, or the extension cap if that's sooner, rounded down.

### Pulls that were early or late

With `--pull-window 0.25`, months 5.9 and 6.25 both count as month 6, and 6.2501 stays as it is. The
fits, the tests, the cautions, the table, the markers and the leftover errors use those counted months,
and a last line under the table says how many measurements moved.

The solid line and the cap also respect the months as they were logged. A last pull at 11.8 ends the
solid line at 11.8, and one at 12.2 ends it at 12. After a last pull at 11.8, the default cap is 23.6
months and not 24, even when the bound sets the result, and the report says why.

## What's proved, and what's only tested

The proofs take the statistical formulas as given. They start from the measurements and thresholds as
they were read, and show that the right result is drawn from the computed bounds and p-values. They
cover the runs that finish, and it isn't proved that none panics.

These rules are proved:
- **The shelf life never passes a crossing.** Unless it's 0, every lot's bound is within the limit at
  each hundredth of a month in it.
- **It never passes the allowed extension** beyond any lot's last month, as logged or as counted, and
  nor does the cap.
- **No month is lost.** One more would pass a crossing or the cap, and the result records which.
- **The worst lot counts.** Each lot's crossing is where its own bound first leaves the limit, and none
  is earlier than the worst lot's.
- **Lots share only what the tests allow.** They share a scatter (if that's tested), then a slope, and
  then a line, exactly when each p-value is above its threshold. The bands come from the fit that was
  chosen, and a lot that stands alone gets the band that it would as the only lot.
- **A coverage never lengthens the shelf life,** and never changes the pooling.
- **A pull window** moves just the months that are within it, and no measurement is lost or changes its
  lot or its value. The bounds are the same as if you had retyped those months.
- **A line's measured months** run from its first measurement to its last, both as logged and as
  counted.
- **A study is refused** if a lot has only one month, if no lot has a third measurement, or if the
  computed scatter is no more than rounding noise.
- **Nothing is saved** for refused data, or before `--out` has been checked, and a failed save fails
  the run.

The rest is only tested:
- The arithmetic of the lines, the bounds, the p-values and the factor k is compared with printed
  tables, numerical integration, a separate matrix regression and thousands of simulated studies. How
  little scatter counts as rounding noise is only tested too.
- The finished SVG is measured against its own axes. That's what checks that each line is in its place,
  and is dashed and paler where it's projected.
- The report's sentences and table are compared with worked cases. That includes whether a crossing is
  called measured or projected, and how many measurements the window moved.
- Reading the CSV and the options is tested, on extreme and damaged input too, and so is that no row is
  lost. So are the messages, the exit codes, which files `--out` may replace, and the speed.

`stet prove` checks the proofs, and `stet test --scripts` runs the tests. To read the code, start at
`run` in src/main.stet, and then `analyze` in src/analysis.stet.
