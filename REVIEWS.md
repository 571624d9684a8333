# Reviews

## 2027-01-08, at 60349ef (after `--pull-window`)

Two bugs, both about files. None was found in the statistics, the pull window or the drawing.

Tried:
- 1,500 random studies against a separate implementation, mixing the pull window, coverage, scatter
  test, confidence, side and extension, with months on and just past the window's edge. Every shelf
  life, pooling decision, lot's crossing and count of moved measurements agreed.
- Extreme and malformed windows, months, values, limits and confidences, and odd text in names and
  labels. Nothing panicked, and each SVG was valid XML. I looked at three rendered figures.
- Line endings, encodings, stray quotes, a file twice over or cut short, the program piped into
  itself, `--out` through links, and standard output on a full device.
- A million rows with a coverage took 4 s, and 20,000 lots 14 s. The slowest was 1,000 lots of three
  rows each, with `--coverage 0.9999 --scatter-alpha 0.9999`, at 39 s.

### Bugs, worst first

**1. `--out` destroys a study that's saved as UTF-16, or whose lines end in a bare CR.** Spreadsheets
export both. The program refuses to read either, so a user converts the file and keeps the original.

    iconv -t utf-16 examples/separate.csv > tmp/u.csv
    iconv -f utf-16 -t utf-8 tmp/u.csv | tmp/main - --limit 1.5 -o tmp/u.csv

    tr '\n' '\r' < examples/separate.csv > tmp/c.csv
    tmp/main examples/separate.csv --limit 1.5 -o tmp/c.csv

- Right: exit 2 with "--out would overwrite the measurements", as for a study in UTF-8 or Latin-1.
  NOTES.md says that `--out` "refuses a file whose header has the columns lot, month and value, even
  if that file isn't the input".
- Seen: both commands exit with 0 and no warning, and the SVG has replaced the measurements.

**2. Ditto marks silently hide a measurement if the first is on a row that lacks its last cell.** With
`--limit 1.5`:

    lot,month,value,note,operator
    A,0,3.1,ok,JS
    A,3,3.0,"
    A,6,1.0,",JS
    A,9,2.7,,JS
    A,12,2.6,,JS

- Right: a refusal with exit 1, as either a short row or a pair of ditto marks gets by itself. Rule 7
  says "No measurement is silently left out". All five measurements give "No shelf life is
  supported", and a caution that one is below the limit.
- Seen: exit 0 and "Shelf life: 24 months", from 4 points. The failed package at month 6 is gone, and
  so is its caution.

### For the owner to decide

These follow README.md or NOTES.md, or neither rules them out, but they could hurt a user.

The first three use one lot with months 0.2, 3, 6, 9 and 11.8, values 3.0, 2.65, 2.25, 1.9 and 1.55,
and `--pull-window 0.25`.
- The window can lengthen a shelf life through the fit. At `--limit 1.5` it gives 12 months, though
  the bound for the true ages crosses at 11.96. The ticket asks for that fit. Should it raise a caution?
- Months that no package reached count as measured. At `--limit 1.52`, a crossing at 11.92 is "within
  the measured months", and "The data ends at month 12". Without the window, it's "in a projected
  stretch".
- An early last pull costs a month against retyping, which is the open question in NOTES.md. At
  `--limit -5` the result is 23 months, and with `--max-extension 0` this 12-month study gives 11.
- A point that separates thousands is read as a decimal point. Values of 1.100, 1.050, 990 and 900 in
  a file with semicolons give a steeply rising line and no shelf life, at a limit of 500.
- A slip in the case of a lot's name makes a new lot, with no caution. Writing `a` for `A` on a lot's
  last two rows changed 18 months to 14.
- Rows that are pasted twice count twice, with no caution. That changed 22 months to 24.
- A month that a spreadsheet works out as 11.999999999999998 is cut to 11.9999, so the cap gives 23
  months and not 24.
- A study that starts late can fail at month 0. Values of 3.0 and 3.4 at month 12, and 3.3 and 3.6 at
  month 13, support no shelf life at a limit of 1.5.
- The check for ditto marks refuses some valid files, such as one of four columns with a quoted note
  whose second line is `readings 3.0, 3.1, 3.2, 3.1`.
