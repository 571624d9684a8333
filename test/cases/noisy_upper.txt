Shelf life: 7 months
The lots cannot be pooled, so it is set by the worst lot, B-2412.

Pooling decision
  Can the lots share a scatter? No
    Bartlett's chi-square(2) = 40.25 and p < 0.001, which is not above the
    threshold of 0.05.
  Can the lots share a slope or a whole line? Not tested
    Both tests need one scatter for all the lots.
  Not pooled: each lot alone
    Each lot keeps its own line and scatter, and the worst lot counts.

From bound to shelf life
  First crossing: 7.10 months
    The one-sided 95% upper tolerance bound for 99% of the packages of lot
    B-2412 goes above the limit of 5, within the measured months.
  Extension cap: 30 months
    The data ends at month 18. The shelf life may go at most 12 months beyond
    that, and be at most 2 times as long.
  Shelf life: 7 months
    The earlier of the two is rounded down to whole months.

Lot     Points   Months  Intercept  Slope/month  Scatter  First crossing
A-2401      15  0 to 18     3.9826      0.02257  0.04737    35.03 months
A-2407      15  0 to 18     4.2144      0.02918  0.08413    16.11 months
B-2412      15  0 to 18     3.7402      0.02766   0.2972     7.10 months

Least-squares lines. Each lot's bands use its own residual standard deviation,
with two fewer degrees of freedom than it has points.
