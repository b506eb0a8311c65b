contest,fund,shares,entry_limit
week-1,10000,50 30 20,2
week-2,10000,50 30 20,2
