Contest          week-2
Subscribers      5
Entries          6 counted, 1 over the limit of 2 each
Full marks       8
Withdrawn clues  4

PRIZES
Tier  Share  Score  Winners    Each   Total
   1    50%      8        1  ₹6,000  ₹6,000
   2    30%      7        2  ₹1,800  ₹3,600
   3    20%      6        1  ₹1,800  ₹1,800

Brought forward   ₹2,000
Added            ₹10,000
Fund             ₹12,000
Prizes           ₹11,400
Carried over        ₹600
