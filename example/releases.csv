tag_code,hatchery,species,brood_year,tagged,untagged
210101,Cedar Creek,chinook,2022,50000,150000
210102,Cedar Creek,chinook,2022,75000,25000
050311,Alder Bay,chinook,2023,100000,100000
