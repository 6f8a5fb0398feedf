measure leaf length: cm
count stamens
character underside: hairy, bare
1. leaf length = under 3 -> Dwarf willow
   leaf length = 3 or more -> 2
2. stamens = 2 -> 3
   stamens = 3 -> Almond willow
   stamens = 4-12 -> Bay willow
3. leaf length = 3–8; underside = hairy -> Grey willow
   leaf length = 6 to 12; underside = hairy -> Goat willow
   leaf length = 90 mm or more; underside = bare -> Crack willow
