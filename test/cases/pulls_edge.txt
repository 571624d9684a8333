Shelf life: 16 months
Set by the confidence bound of lot A-2401.
Caution: One lot cannot show how much lots vary.

Pooling decision
  Nothing to pool
    There is only one lot.

From bound to shelf life
  First crossing: 16.14 months
    The one-sided 95% upper confidence bound for the mean of lot A-2401 goes
    above the limit of 5, in a projected stretch.
  Extension cap: 24.2501 months
    The data ends at month 12.2501. The shelf life may go at most 12 months
    beyond that, and be at most 2 times as long.
  Shelf life: 16 months
    The earlier of the two is rounded down to whole months.

Lot     Points        Months  Intercept  Slope/month  First crossing
A-2401       6  0 to 12.2501     4.0377      0.04583    16.14 months

Least-squares lines. The bands use one residual standard deviation from all the
data: 0.09393, with 4 degrees of freedom.
The pull window of 0.25 months moved 1 measurement.
