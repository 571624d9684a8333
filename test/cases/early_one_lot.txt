Shelf life: 2 months
Set by the confidence bound of lot A.
Caution: One lot cannot show how much lots vary.

Pooling decision
  Nothing to pool
    There is only one lot.

From bound to shelf life
  First crossing: 2.91 months
    The one-sided 95% lower confidence bound for the mean of lot A goes below
    the limit of 2.15, in a projected stretch.
  Extension cap: 5.2 months
    The last pull of lot A was tested early, at month 2.6. The shelf life may go
    at most 12 months beyond that, and be at most 2 times as long.
  Shelf life: 2 months
    The earlier of the two is rounded down to whole months.

Lot  Points  Months  Intercept  Slope/month  First crossing
A        12  0 to 3     2.8623      -0.2227     2.91 months

Least-squares lines. The bands use one residual standard deviation from all the
data: 0.07567, with 10 degrees of freedom.
The pull window of 0.45 months moved 6 measurements.
