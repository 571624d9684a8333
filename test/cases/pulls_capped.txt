Shelf life: 24 months
Set by the allowed extension beyond the data.

Pooling decision
  Can the lots share a slope? Yes
    F(1, 16) = 0.03 and p = 0.855, which is above the threshold of 0.25.
  Can the lots share a whole line? No
    F(1, 17) = 43.41 and p < 0.001, which is not above the threshold of 0.25.
  Not pooled: parallel lines
    The lots age alike but start at different levels, so the worst lot counts.

From bound to shelf life
  First crossing: 75.18 months
    The one-sided 95% lower confidence bound for the mean of lot A-2407 goes
    below the limit of 1.5, in a projected stretch.
  Extension cap: 24 months
    The data ends at month 12. The shelf life may go at most 12 months beyond
    that, and be at most 2 times as long.
  Shelf life: 24 months
    The earlier of the two is rounded down to whole months.

Lot     Points   Months  Intercept  Slope/month  First crossing
A-2401      10  0 to 12     3.3935     -0.01392    87.24 months
A-2407      10  0 to 12     3.1255     -0.01392    75.18 months

Least-squares lines. The bands use one residual standard deviation from all the
data: 0.09095, with 17 degrees of freedom.
The pull window of 0.1 months moved 14 measurements.
