Shelf life: 23 months
Set by the allowed extension beyond the data.

Pooling decision
  Can the lots share a slope? Yes
    F(2, 3) = 0.17 and p = 0.853, which is above the threshold of 0.25.
  Can the lots share a whole line? Yes
    F(2, 5) = 0.22 and p = 0.811, which is above the threshold of 0.25.
  Pooled: one line
    Neither test found a difference, so one line is fitted to all the lots.

From bound to shelf life
  First crossing: 39.65 months
    The one-sided 95% lower confidence bound for the mean of the pooled lots
    goes below the limit of 1.5, in a projected stretch.
  Extension cap: 23.4 months
    The shortest record, for lot B, ends at month 11.7. The shelf life may go at
    most 12 months beyond that, and be at most 2 times as long.
  Shelf life: 23 months
    The earlier of the two is rounded down to whole months.

Lot  Points     Months  Intercept  Slope/month  First crossing
A         3    0 to 12     3.0829     -0.03549    39.65 months
B         3  0 to 11.7     3.0829     -0.03549    39.65 months
C         3    0 to 12     3.0829     -0.03549    39.65 months

Least-squares lines. The bands use one residual standard deviation from all the
data: 0.03966, with 7 degrees of freedom.
The pull window of 0.25 months moved 4 measurements.
