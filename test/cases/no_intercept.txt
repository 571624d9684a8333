Shelf life: 21 months
Set by the confidence bound of lot A.
Caution: One lot cannot show how much lots vary.

Pooling decision
  Nothing to pool
    There is only one lot.

From bound to shelf life
  First crossing: 21.03 months
    The one-sided 95% upper confidence bound for the mean of lot A goes above
    the limit of 5, in a projected stretch.
  Extension cap: 24 months
    The data ends at month 12. The shelf life may go at most 12 months beyond
    that, and be at most 2 times as long.
  Shelf life: 21 months
    The earlier of the two is rounded down to whole months.

Lot  Points   Months  Intercept  Slope/month  First crossing
A         6  3 to 12          0          0.2    21.03 months

Least-squares lines. The bands use one residual standard deviation from all the
data: 0.2345, with 4 degrees of freedom.
