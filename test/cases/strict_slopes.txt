Shelf life: 22 months
Set by the allowed extension beyond the data.

Pooling decision
  Can the lots share a slope? No
    F(2, 6) = 0.06 and p = 0.938, which is not above the threshold of 0.99.
  Can the lots share a whole line? Not tested
    Lots whose slopes differ cannot share a line.
  Not pooled: separate lines
    Each lot keeps its own slope and intercept, and the worst lot counts.

From bound to shelf life
  First crossing: 27.50 months
    The one-sided 97.5% lower confidence bound for the mean of lot B goes below
    the limit of 1.7, in a projected stretch.
  Extension cap: 22.5 months
    The data ends at month 18. The shelf life may go at most 12 months beyond
    that, and be at most 1.25 times as long.
  Shelf life: 22 months
    The earlier of the two is rounded down to whole months.

Lot  Points   Months  Intercept  Slope/month  First crossing
A         4  0 to 18      3.316     -0.04067    34.96 months
B         4  0 to 18       2.92     -0.03917    27.50 months
C         4  0 to 18       3.12        -0.04    31.28 months

Least-squares lines. The bands use one residual standard deviation from all the
data: 0.03973, with 6 degrees of freedom.
