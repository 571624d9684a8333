Shelf life: 23 months
The lots cannot be pooled, so it is set by the worst lot, A-2407.
Caution: 1 measurement is below the limit, starting at month 24. The bound is
for the mean, and does not cover single packages.

Pooling decision
  Can the lots share a scatter? No
    Bartlett's chi-square(2) = 35.13 and p < 0.001, which is not above the
    threshold of 0.05.
  Can the lots share a slope or a whole line? Not tested
    Both tests need one scatter for all the lots.
  Not pooled: each lot alone
    Each lot keeps its own line and scatter, and the worst lot counts.

From bound to shelf life
  First crossing: 23.96 months
    The one-sided 95% lower confidence bound for the mean of lot A-2407 goes
    below the limit of 1.5, within the measured months.
  Extension cap: 36 months
    The data ends at month 24. The shelf life may go at most 12 months beyond
    that, and be at most 2 times as long.
  Shelf life: 23 months
    The earlier of the two is rounded down to whole months.

Lot     Points   Months  Intercept  Slope/month  Scatter  First crossing
A-2401      10  0 to 24      3.191       -0.021  0.04946    70.82 months
A-2407      10  0 to 24      3.115     -0.04892   0.4355    23.96 months
B-2412      10  0 to 24      3.111     -0.02558  0.07762    53.96 months

Least-squares lines. Each lot's bands use its own residual standard deviation,
with two fewer degrees of freedom than it has points.
