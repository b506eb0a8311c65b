subscriber,name,1,2,3,4
S101,மீனா,பொங்கல்,ஐயா,மழை,கடல்
S102,முருகன்,பொங்கல்,அய்யா,குன்று,ஆழி
S103,கயல்,போங்கல்,ஐயா,மழை,கடல்
S105,யாழினி,பொங்கல்‌,ஐயா,மாலை,கடல்
s-103,கயல்,போங்கல்,,மழை,கடல்
S103,கயல்,பொங்கல்,ஐயா,மலை,கடல்
S104,அன்பு,திங்கள்,,மலை,கடல்
