clue,answers,spellings,withdrawn
1,பொங்கல்,,
2,ஐயா,அய்யா,
3,மலை|குன்று,,
4,கடல்,,yes
