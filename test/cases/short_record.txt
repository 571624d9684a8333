Shelf life: 15 months
Set by the allowed extension beyond the data.

Pooling decision
  Can the lots share a slope? Yes
    F(1, 3) = 0.02 and p = 0.898, which is above the threshold of 0.25.
  Can the lots share a whole line? Yes
    F(1, 4) = 1.05 and p = 0.363, which is above the threshold of 0.25.
  Pooled: one line
    Neither test found a difference, so one line is fitted to all the lots.

From bound to shelf life
  First crossing: none within 200 years
    The one-sided 95% lower confidence bound for the mean stays within the limit
    of 1.5 for every lot.
  Extension cap: 15.5 months
    The shortest record, for lot B, ends at month 9. The shelf life may go at
    most 6.5 months beyond that, and be at most 3 times as long.
  Shelf life: 15 months
    The earlier of the two is rounded down to whole months.

Lot  Points   Months  Intercept  Slope/month  First crossing
A         4  0 to 24     2.9984      0.03021            none
B         3   0 to 9     2.9984      0.03021            none

Least-squares lines. The bands use one residual standard deviation from all the
data: 0.03092, with 5 degrees of freedom.
