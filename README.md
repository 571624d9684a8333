# Shelf Life Evidence Plot

Plots aging tests for several production lots, decides whether the lots can be pooled, and finds
where the confidence bound meets the acceptance limit. One SVG page shows the trend lines and their
bands, the first crossing, the leftover errors and the reasons for the result.

## Running it

    stet build
    tmp/main examples/separate.csv --limit 1.5 --unit "N/15 mm" -o tmp/plot.svg

That saves the figure and prints [this report](examples/separate.txt). Without `-o`, it prints the
SVG. The three made-up studies in examples/ show each outcome of pooling.

The input is CSV, from a file or from `-`, with a row for each package that was tested:

    lot,month,value
    A-2401,0,3.36
    A-2401,3,3.22

| Option | Default | Meaning |
|-|-|-|
| `--limit` | required | The acceptance limit |
| `--side` | `lower` | Whether that's a `lower` or an `upper` limit |
| `--confidence` | 0.95 | Of the one-sided bound for the mean. For one edge of a two-sided 95% band, give 0.975 |
| `--slope-alpha` | 0.25 | Lots share a slope if that test's p is above this |
| `--intercept-alpha` | 0.25 | They then share a whole line if that test's p is above this |
| `--max-extension` | 12 | The most months allowed beyond the data |
| `--max-factor` | 2 | The longest shelf life, as a multiple of the data. The tighter of these two applies |
| `--title`, `--quantity`, `--unit` | | Labels |

It exits with 0 when it has a result, even if that's no shelf life, with 1 for data that it refuses,
2 for a wrong command or an unreadable file, and 3 if it can't write.

## Method

1. An F test compares parallel lines with a separate line for each lot. If the lots can share a
   slope, a second compares one pooled line with the parallel lines.
2. Each bound is followed from month 0, in hundredths of a month, until it leaves the limit.
3. The shelf life is the earliest crossing, or the extension cap if that's sooner, rounded down.

[NOTES.md](NOTES.md) has the choices that your statistician should confirm.

## What's proved, and what's only tested

Proved, for every study that gets a result:
- The shelf life is within the allowed extension beyond every lot's last measurement.
- Unless it's 0, every lot's computed bound is within the limit at each hundredth of a month in it.
- One more month would break one of those two rules.
- No lot's bound crosses at an earlier hundredth than that of the lot that's picked as the worst.
- Lots share a slope, and then a line, exactly when the computed p-values are above the thresholds.
- A stretch that's classed as measured lies between its line's first and last month, and one that's
  classed as projected lies outside them.

Only tested:
- The arithmetic behind the bounds and p-values. It's compared with printed tables, numerical
  integration and a separate matrix regression, and with the truth in 2,000 simulated studies.
- The drawing, including that projected stretches are dashed. The tests measure the finished SVG
  against its own axes.
- Reading the CSV and the options, the refusals, the wording, and saving the file.
