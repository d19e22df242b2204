chest Golden Chest
  rolls 3
  40 @Supplies
  35 @Armory
  25 @Relics

chest Wooden Chest
  85 @Supplies
  15 @Armory

chest Boss Hoard
  rolls 2
  3 @Relics
  1 @Companions
  1 Lich Crown

table Supplies
  6 Gold Pouch
  4 Health Potion

table Armory
  10 Iron Shield
   6 Elven Bow
   4 Frost Axe

table Relics
  9 Moon Amulet
  5 Phoenix Feather
  6 @Companions

table Companions
  14 Wolf Pup
   5 Snow Owl
   1 Dragon Egg
