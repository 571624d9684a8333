Shelf life: 12 months
Set by the confidence bound of the pooled lots.

Pooling decision
  Can the lots share a slope? Yes
    F(2, 9) = 0.14 and p = 0.874, which is above the threshold of 0.25.
  Can the lots share a whole line? Yes
    F(2, 11) = 0.05 and p = 0.955, which is above the threshold of 0.25.
  Pooled: one line
    Neither test found a difference, so one line is fitted to all the lots.

From bound to shelf life
  First crossing: 12.07 months
    The one-sided 95% lower confidence bound for the mean of the pooled lots
    goes below the limit of 1.51, in a projected stretch.
  Extension cap: 23.6 months
    The last pull of lot B was tested early, at month 11.8. The shelf life may
    go at most 12 months beyond that, and be at most 2 times as long.
  Shelf life: 12 months
    The earlier of the two is rounded down to whole months.

Lot  Points   Months  Intercept  Slope/month  First crossing
A         5  0 to 12      3.002      -0.1223    12.07 months
B         5  0 to 12      3.002      -0.1223    12.07 months
C         5  0 to 12      3.002      -0.1223    12.07 months

Least-squares lines. The bands use one residual standard deviation from all the
data: 0.01916, with 13 degrees of freedom.
The pull window of 0.25 months moved 3 measurements.
