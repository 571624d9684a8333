Shelf life: 18 months
Set by the confidence bound of lot A-2401.
Caution: One lot cannot show how much lots vary.

Pooling decision
  Nothing to pool
    There is only one lot.

From bound to shelf life
  First crossing: 18.47 months
    The one-sided 95% lower confidence bound for the mean of lot A-2401 goes
    below the limit of 2, in a projected stretch.
  Extension cap: 24 months
    The data ends at month 12. The shelf life may go at most 12 months beyond
    that, and be at most 2 times as long.
  Shelf life: 18 months
    The earlier of the two is rounded down to whole months.

Lot     Points   Months  Intercept  Slope/month  First crossing
A-2401       5  0 to 12     2.9949     -0.04475    18.47 months

Least-squares lines. The bands use one residual standard deviation from all the
data: 0.05193, with 3 degrees of freedom.
The pull window of 0.4999 months moved 0 measurements.
