area,species,year,week,caught,sampled
7B,chinook,2026,31,400,120
7B,chinook,2026,32,600,30
7B,chinook,2026,33,400,220
7B,chinook,2026,34,150,0
7C,chinook,2026,31,200,50
