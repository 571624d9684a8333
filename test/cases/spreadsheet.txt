Shelf life: 24 months
Set by the allowed extension beyond the data.
Caution: One lot cannot show how much lots vary.

Pooling decision
  Nothing to pool
    There is only one lot.

From bound to shelf life
  First crossing: 33.65 months
    The one-sided 95% lower confidence bound for the mean of lot A goes below
    the limit of 1.5, in a projected stretch.
  Extension cap: 24 months
    The data ends at month 12. The shelf life may go at most 12 months beyond
    that, and be at most 2 times as long.
  Shelf life: 24 months
    The earlier of the two is rounded down to whole months.

Lot  Points   Months  Intercept  Slope/month  First crossing
A         4  0 to 12      3.118     -0.03914    33.65 months

Least-squares lines. The bands use one residual standard deviation from all the
data: 0.03176, with 2 degrees of freedom.
