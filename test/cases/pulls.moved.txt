Shelf life: 29 months
Set by the confidence bound of the pooled lots.

Pooling decision
  Can the lots share a slope? Yes
    F(2, 24) = 0.03 and p = 0.969, which is above the threshold of 0.25.
  Can the lots share a whole line? Yes
    F(2, 26) = 0.41 and p = 0.669, which is above the threshold of 0.25.
  Pooled: one line
    Neither test found a difference, so one line is fitted to all the lots.

From bound to shelf life
  First crossing: 29.48 months
    The one-sided 95% lower confidence bound for the mean of the pooled lots
    goes below the limit of 1.5 N/15 mm, in a projected stretch.
  Extension cap: 36 months
    The data ends at month 24. The shelf life may go at most 12 months beyond
    that, and be at most 2 times as long.
  Shelf life: 29 months
    The earlier of the two is rounded down to whole months.

Lot     Points   Months  Intercept  Slope/month  First crossing
A-2401      10  0 to 24     3.0187     -0.04761    29.48 months
A-2407      10  0 to 24     3.0187     -0.04761    29.48 months
B-2412      10  0 to 24     3.0187     -0.04761    29.48 months

Least-squares lines. The bands use one residual standard deviation from all the
data: 0.1617 N/15 mm, with 28 degrees of freedom.
The pull window of 0.25 months moved 18 measurements.
