Warnings that appear: 1
cow     date        midnight  usual    spread     usual
Clover  2027-01-06  22,600 g         19,644 g  26,494 g

Warnings that vanish: 4
cow     date        midnight     usual       spread  usual
Bella   2027-01-05  20,560 g  30,005 g     29,687 g
Bella   2027-01-08   9,560 g  29,962 g  not covered
Clover  2027-01-08   8,720 g  25,358 g  not covered
Daisy   2027-01-08   9,170 g  22,418 g  not covered

Warnings that stay: 1
cow    date        midnight     usual    spread     usual
Daisy  2027-01-06  13,600 g  24,010 g  14,078 g  23,780 g

Cows flagged on fully covered days
  only by spread totals    Clover
  only by midnight totals  Bella
  by both                  Daisy

Milk collected                                      571,630 g
  on fully covered days                             463,982 g
  on partly covered days                             79,958 g
  unassigned, up to a cow's first complete milking   26,240 g
  unassigned, with no complete milking after it       1,450 g
  unassigned, after a gap longer than --max-gap           0 g
