Shelf life: 17 months
The lots cannot be pooled, so it is set by the worst lot, A-2407.
Caution: 1 measurement is below the limit, starting at month 24.

Pooling decision
  Can the lots share a slope? No
    F(2, 30) = 10.45 and p < 0.001, which is not above the threshold of 0.25.
  Can the lots share a whole line? Not tested
    Lots whose slopes differ cannot share a line.
  Not pooled: separate lines
    Each lot keeps its own slope and intercept, and the worst lot counts.

From bound to shelf life
  First crossing: 17.02 months
    The one-sided 90% lower tolerance bound for 95% of the packages of lot
    A-2407 goes below the limit of 1.5, within the measured months.
  Extension cap: 36 months
    The data ends at month 24. The shelf life may go at most 12 months beyond
    that, and be at most 2 times as long.
  Shelf life: 17 months
    The earlier of the two is rounded down to whole months.

Lot     Points   Months  Intercept  Slope/month  First crossing
A-2401      12  0 to 24     3.3313     -0.01544    66.88 months
A-2407      12  0 to 24      2.878     -0.05552    17.02 months
B-2412      12  0 to 24     2.9987     -0.03106    31.45 months

Least-squares lines. The bands use one residual standard deviation from all the
data: 0.1921, with 30 degrees of freedom.
