# Reviews

Bugs 1 to 4 below have since been fixed.

## 2027-01-08, at 60349ef (after `--pull-window`)

Two bugs, both about files. None was found in the statistics, the pull window or the drawing.

Tried:
- 1,500 random studies against a separate implementation, mixing the pull window, coverage, scatter
  test, confidence, side and extension, with months on and just past the window's edge. Every shelf
  life, pooling decision, lot's crossing and count of moved measurements agreed.
- Extreme and malformed windows, months, values, limits and confidences, and odd text in names and
  labels. Nothing panicked, and each SVG was valid XML. I looked at three rendered figures.
- Line endings, encodings, stray quotes, a file twice over or cut short, the program piped into
  itself, `--out` through links, and standard output on a full device.
- A million rows with a coverage took 4 s, and 20,000 lots 14 s. The slowest was 1,000 lots of three
  rows each, with `--coverage 0.9999 --scatter-alpha 0.9999`, at 39 s.

### Bugs, worst first

**1. `--out` destroys a study that's saved as UTF-16, or whose lines end in a bare CR.** Spreadsheets
export both. The program refuses to read either, so a user converts the file and keeps the original.

    iconv -t utf-16 examples/separate.csv > tmp/u.csv
    iconv -f utf-16 -t utf-8 tmp/u.csv | tmp/main - --limit 1.5 -o tmp/u.csv

    tr '\n' '\r' < examples/separate.csv > tmp/c.csv
    tmp/main examples/separate.csv --limit 1.5 -o tmp/c.csv

- Right: exit 2 with "--out would overwrite the measurements", as for a study in UTF-8 or Latin-1.
  NOTES.md says that `--out` "refuses a file whose header has the columns lot, month and value, even
  if that file isn't the input".
- Seen: both commands exit with 0 and no warning, and the SVG has replaced the measurements.

**2. Ditto marks silently hide a measurement if the first is on a row that lacks its last cell.** With
`--limit 1.5`:

    lot,month,value,note,operator
    A,0,3.1,ok,JS
    A,3,3.0,"
    A,6,1.0,",JS
    A,9,2.7,,JS
    A,12,2.6,,JS

- Right: a refusal with exit 1, as either a short row or a pair of ditto marks gets by itself. Rule 7
  says "No measurement is silently left out". All five measurements give "No shelf life is
  supported", and a caution that one is below the limit.
- Seen: exit 0 and "Shelf life: 24 months", from 4 points. The failed package at month 6 is gone, and
  so is its caution.

### For the owner to decide

These follow README.md or NOTES.md, or neither rules them out, but they could hurt a user.

The first three use one lot with months 0.2, 3, 6, 9 and 11.8, values 3.0, 2.65, 2.25, 1.9 and 1.55,
and `--pull-window 0.25`.
- The window can lengthen a shelf life through the fit. At `--limit 1.5` it gives 12 months, though
  the bound for the true ages crosses at 11.96. The ticket asks for that fit. Should it raise a caution?
- Months that no package reached count as measured. At `--limit 1.52`, a crossing at 11.92 is "within
  the measured months", and "The data ends at month 12". Without the window, it's "in a projected
  stretch".
- An early last pull costs a month against retyping, which is the open question in NOTES.md. At
  `--limit -5` the result is 23 months, and with `--max-extension 0` this 12-month study gives 11.
- A point that separates thousands is read as a decimal point. Values of 1.100, 1.050, 990 and 900 in
  a file with semicolons give a steeply rising line and no shelf life, at a limit of 500.
- A slip in the case of a lot's name makes a new lot, with no caution. Writing `a` for `A` on a lot's
  last two rows changed 18 months to 14.
- Rows that are pasted twice count twice, with no caution. That changed 22 months to 24.
- A month that a spreadsheet works out as 11.999999999999998 is cut to 11.9999, so the cap gives 23
  months and not 24.
- A study that starts late can fail at month 0. Values of 3.0 and 3.4 at month 12, and 3.3 and 3.6 at
  month 13, support no shelf life at a limit of 1.5.
- The check for ditto marks refuses some valid files, such as one of four columns with a quoted note
  whose second line is `readings 3.0, 3.1, 3.2, 3.1`.

## 2027-01-08, at 53ebb93 (a second review of the same code)

Two more ways in which `--out` destroys a study. Both need the user to name the study as the output.
No wrong number was found in the report or the figure. The two bugs above are still open.

Tried, where the first review didn't look:
- 600 random figures, measured against their own axes and a separate implementation: the markers in
  both plots, the bounds, where the dashes start, and the ring. Their reports' test statistics,
  p-values, fitted lines and cautions agreed too, and shuffling the rows changed no result.
- The same figures in Chromium, where no text overlapped or left the page. I looked at six more, with
  crowded markers, long labels, right-to-left names and tiny values.
- The factor k in 120 cases, from 1 to 498 degrees of freedom, with confidence and coverage up to
  0.9999. Each was right to 3 parts in 10 million. 5,999 fractional months were all read exactly.
- 12,000 files with stray quotes in their notes, and no short rows. None of the 3,647 that were
  accepted lost a row. Also odd headers, and invisible characters in names.
- Repeated, empty and joined options, and `--out` to a folder, a device, a hard link and a file that
  can't grow. The failed save left the old file whole.
- Ten lots with 10,000 rows and a coverage, lopsided or with 200 more columns, took at most 0.7 s.

### Bugs, worst first

For both, the right answer is exit 2 with "--out would overwrite the measurements". NOTES.md says that
`--out` "refuses a file whose header has the columns lot, month and value, even if that file isn't the
input".

**3. `--out` destroys a UTF-8 study whose header has a stray quote, such as an inch mark.** The program
refuses to read it, so a user strips the quote on the way in. This is like bug 1, but mending the
encodings and line endings wouldn't cover it.

    sed '1s/$/,strip (1" wide)/; 2,$s/$/,ok/' examples/separate.csv > tmp/q.csv
    tr -d '"' < tmp/q.csv | tmp/main - --limit 1.5 -o tmp/q.csv

- Seen: exit 0 and no warning, and the SVG has replaced the measurements. The same happens to a file
  whose header is `"lot", "month", "value"`, or is `"lot","month","value"` with a space at the end.

**4. `--out` destroys a study that's written while the program waits for its input.** Here the `sleep`
stands for a slow export, of which `tee` keeps a copy.

    rm -f tmp/raw.csv
    (sleep 1; cat examples/separate.csv) | tee tmp/raw.csv | tmp/main - --limit 1.5 -o tmp/raw.csv

- Seen, in each of three runs: exit 0, and the SVG has replaced the measurements. The file held the
  whole study before the program had finished reading.

### For the owner to decide

These follow README.md or NOTES.md, or are too slight to call bugs. The limit is 1.5 unless it's given.
- One wild value can pool lots that differ, and lengthen the shelf life with no caution. In
  examples/separate.csv, typing 19.7 for 1.97 turns 27 months into 32, pooled. So can a weak package,
  through a shared slope: 1.6 for the worst lot's 2.96 at month 0 gives 33. Should a large leftover
  error raise a caution?
- One mistyped month lifts the cap and flattens the line. Values of 3.0, 2.7, 2.3, 2.0 and 1.6 at
  months 0, 3, 6, 9 and 12 give 12 months. With 120 for 12 they give 62, and no caution about it.
- A shelf life can run past a pull at which every package failed. Ten packages of 3.0 at each of
  months 0, 3, 6 and 9, and ten of 1.4 at month 12, give 14 months. The caution says that the bound
  "does not cover single packages", though here the measured mean has failed too.
- Replicates in a column called `value 2` are ignored without a word. At months 0, 3, 6 and 12, values
  of 3.1, 3.0, 2.9 and 2.6, beside 3.0, 2.9, 2.8 and 1.0, give 24 months. All eight give 10.
- `--scatter-alpha 0.05` can lengthen a result, as README.md says. It turns 13 months into 16 for a lot
  of 3.00, 2.51 and 1.99 at months 0, 6 and 12, with another of 3.6 and 4.4 at 0, and 3.5 and 4.3 at 12.
- A pooled line is solid over months that no lot covers. With one lot at months 0 to 3 and another at
  30 to 36, a crossing at 18.69 was "within the measured months" (at a limit of 2.2, and alphas of 0.01).
- `--out` also overwrites a study that has a title line, or a spreadsheet's `sep=;`, above its header.
- The last of a repeated option wins. `--limit 2.5 --limit 1.5` gives 27 months for
  examples/separate.csv, and the other order gives 9.
- Markers can cover the crossing's ring, as with three lots of 30 packages at month 24 and a crossing
  at 23.87. Its vertical line and label still show.
- A projected stretch of under 7 pixels is a single dash, so only its paler band keeps rule 6. That's
  so before month 1, for values of 3.0, 2.9, 2.65 and 2.42 at months 1, 12, 36 and 60.
- A lot's name with an invisible direction mark, such as U+200E, is refused for "control characters".
  The tests allow for that, but NOTES.md says that names "lose their invisible characters".
