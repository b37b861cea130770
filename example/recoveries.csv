recovery_id,area,species,year,week,tag_code
H001,7B,chinook,2026,31,210101
H002,7B,chinook,2026,31,210102
H003,7B,chinook,2026,31,unreadable
H004,7B,chinook,2026,32,050311
H005,7B,chinook,2026,33,210101
H006,7B,chinook,2026,33,050311
H007,7C,chinook,2026,31,210101
