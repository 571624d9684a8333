No shelf life is supported
Set by the tolerance bound of lot A-2401.
Caution: One lot cannot show how much lots vary.

Pooling decision
  Nothing to pool
    There is only one lot.

From bound to shelf life
  First crossing: at the start
    The one-sided 95% upper tolerance bound for 99.9% of the packages of lot
    A-2401 is already above the limit of 5.5 at month 0.
  Extension cap: 24 months
    The data ends at month 12. The shelf life may go at most 12 months beyond
    that, and be at most 2 times as long.
  No shelf life is supported
    The earlier of the two is rounded down to whole months.

Lot     Points   Months  Intercept  Slope/month  First crossing
A-2401       6  0 to 12     3.9533       0.0225    at the start

Least-squares lines. The bands use one residual standard deviation from all the
data: 0.291, with 4 degrees of freedom.
