clue,answers,spellings,withdrawn
1,தமிழ்,,
2,ஔவை,அவ்வை,
3,தோசை,,
