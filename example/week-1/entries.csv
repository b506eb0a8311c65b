subscriber,name,1,2,3
S101,மீனா,தமிழ்,ஔவை,தோசை
S102,முருகன்,தமில்,அவ்வை,தோசை
S103,கயல்,தமிழ்,ஔவை,தொசை
S104,அன்பு,தமிள்,ஔவை,தோசை
