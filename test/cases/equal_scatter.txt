Shelf life: 30 months
Set by the allowed extension beyond the data.

Pooling decision
  Can the lots share a scatter? Yes
    Bartlett's chi-square(1) = 2.36 and p = 0.125, which is above the threshold
    of 0.05.
  Can the lots share a slope? Yes
    F(1, 20) = 0.09 and p = 0.764, which is above the threshold of 0.25.
  Can the lots share a whole line? No
    F(1, 21) = 271.28 and p < 0.001, which is not above the threshold of 0.25.
  Not pooled: parallel lines
    The lots age alike but start at different levels, so the worst lot counts.

From bound to shelf life
  First crossing: none within 200 years
    The one-sided 95% lower tolerance bound for 90% of the packages stays within
    the limit of 1.5 for every lot.
  Extension cap: 30 months
    The data ends at month 18. The shelf life may go at most 12 months beyond
    that, and be at most 2 times as long.
  Shelf life: 30 months
    The earlier of the two is rounded down to whole months.

Lot     Points   Months  Intercept  Slope/month  First crossing
A-2401      12  0 to 18      2.984     0.004556            none
A-2407      12  0 to 18      3.299     0.004556            none

Least-squares lines. The bands use one residual standard deviation from all the
data: 0.04685, with 21 degrees of freedom.
