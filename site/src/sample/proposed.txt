chest Golden Chest
  rolls 3
  40 @Supplies
  35 @Armory
  25 @Relics

chest Wooden Chest
  85 @Supplies
  15 @Armory
  10 @Winter Festival

chest Boss Hoard
  rolls 3
  3 @Relics
  1 @Companions
  1 Lich Crown

table Supplies
  6 Gold Pouch
  4 Health Potion

table Armory
  10 Iron Shield
   6 Elven Bow
   4 Frost Axe
   5 Flame Sword

table Relics
  14 Moon Amulet
   6 Phoenix Feather
   6 @Companions

table Companions
  10 Wolf Pup
   4 Ember Fox
   5 Snow Owl
   1 Dragon Egg

table Winter Festival
  7 Candy Cane
  3 Snow Owl
