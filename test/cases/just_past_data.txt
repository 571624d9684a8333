Shelf life: 4 months
Set by the confidence bound of lot A.
Caution: One lot cannot show how much lots vary.

Pooling decision
  Nothing to pool
    There is only one lot.

From bound to shelf life
  First crossing: 4.00 months
    The one-sided 95% lower confidence bound for the mean of lot A goes below
    the limit of 5.079, in a projected stretch.
  Extension cap: 8.004 months
    The data ends at month 4.002. The shelf life may go at most 12 months beyond
    that, and be at most 2 times as long.
  Shelf life: 4 months
    The earlier of the two is rounded down to whole months.

Lot  Points      Months  Intercept  Slope/month  First crossing
A         4  0 to 4.002         10      -0.4998     4.00 months

Least-squares lines. The bands use one residual standard deviation from all the
data: 1.414, with 2 degrees of freedom.
