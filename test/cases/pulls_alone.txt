Shelf life: 9 months
The lots cannot be pooled, so it is set by the worst lot, A-2407.
Caution: 4 measurements are below the limit, starting at month 18.

Pooling decision
  Can the lots share a scatter? No
    Bartlett's chi-square(2) = 17.75 and p < 0.001, which is not above the
    threshold of 0.05.
  Can the lots share a slope or a whole line? Not tested
    Both tests need one scatter for all the lots.
  Not pooled: each lot alone
    Each lot keeps its own line and scatter, and the worst lot counts.

From bound to shelf life
  First crossing: 9.98 months
    The one-sided 95% lower tolerance bound for 90% of the packages of lot
    A-2407 goes below the limit of 1.8, within the measured months.
  Extension cap: 36 months
    The data ends at month 24. The shelf life may go at most 12 months beyond
    that, and be at most 2 times as long.
  Shelf life: 9 months
    The earlier of the two is rounded down to whole months.

Lot     Points   Months  Intercept  Slope/month  Scatter  First crossing
A-2401      10  0 to 24      3.321     -0.01983   0.0529    62.80 months
A-2407      10  0 to 24      3.112     -0.08125   0.2048     9.98 months
B-2412      10  0 to 24     3.1911     -0.03188  0.05818    37.21 months

Least-squares lines. Each lot's bands use its own residual standard deviation,
with two fewer degrees of freedom than it has points.
The pull window of 0.2 months moved 18 measurements.
