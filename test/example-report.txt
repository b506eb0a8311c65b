Contest          week-2
Subscribers      5
Entries          6 counted, 1 over the limit of 2 each
Full marks       8
Withdrawn clues  4

PRIZES
Tier  Share  Score  Winners    Each   Total
   1    50%      8        1  ₹6,000  ₹6,000
   2    30%      7        2  ₹1,800  ₹3,600
   3    20%      6        1  ₹1,800  ₹1,800

Brought forward   ₹2,000
Added            ₹10,000
Fund             ₹12,000
Prizes           ₹11,400
Carried over        ₹600

SEASON STANDINGS after 2 contests
Rank  Score  Contests     Won  Subscriber  Name
   1     14         2  ₹6,800  S101        மீனா
   1     14         2  ₹7,000  S102        முருகன்
   3     12         2  ₹2,800  S103        கயல்
   4     10         2  ₹1,000  S104        அன்பு
   5      7         1  ₹1,800  S105        யாழினி

CLUES THAT FOOLED MOST PEOPLE
Clue  Fooled  Blank  Answer: commonest wrong answers
3          3      0  மலை: மழை (2), மாலை (1)
1          2      0  பொங்கல்: திங்கள் (1), போங்கல் (1)
2          0      1  ஐயா: none
