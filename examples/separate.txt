Shelf life: 27 months
The lots cannot be pooled, so it is set by the worst lot, B-2412.

Pooling decision
  Can the lots share a slope? No
    F(2, 36) = 9.83 and p < 0.001, which is not above the threshold of 0.25.
  Can the lots share a whole line? Not tested
    Lots whose slopes differ cannot share a line.
  Not pooled: separate lines
    Each lot keeps its own slope and intercept, and the worst lot counts.

From bound to shelf life
  First crossing: 27.47 months
    The one-sided 95% lower confidence bound for the mean of lot B-2412 goes
    below the limit of 1.5 N/15 mm, in a projected stretch.
  Extension cap: 36 months
    The data ends at month 24. The shelf life may go at most 12 months beyond
    that, and be at most 2 times as long.
  Shelf life: 27 months
    The earlier of the two is rounded down to whole months.

Lot     Points   Months  Intercept  Slope/month  First crossing
A-2401      14  0 to 24     3.3856     -0.02395    62.30 months
A-2407      14  0 to 24     3.0704     -0.03268    40.83 months
B-2412      14  0 to 24     3.0469     -0.05115    27.47 months

Least-squares lines. The bands use one residual standard deviation from all the
data: 0.1298 N/15 mm, with 36 degrees of freedom.
