# Some common trees of Britain, by their summer leaves.

character foliage: needles, broad
character needles: single, paired, tufted
character arrangement: opposite, alternate
character leaf: simple, compound
character leaflets: in rows, in a fan
character margin: smooth, toothed, lobed, spiny
character texture: thin, leathery

1. foliage = needles -> 2
   foliage = broad -> 3

2. needles = single -> Yew
   needles = paired -> Scots pine
   needles = tufted -> Larch

3. leaf = compound -> 4
   leaf = simple -> 6

4. arrangement = alternate; leaflets = in rows -> Rowan
   arrangement = opposite -> 5

5. leaflets = in rows -> Ash
   leaflets = in a fan -> Horse chestnut

6. arrangement = opposite; margin = lobed -> Sycamore
   arrangement = alternate -> 7

7. margin = lobed -> Oak
   margin = toothed -> Silver birch
   margin = spiny -> Holly
   margin = smooth -> 8

# The upper leaves of a holly often have no spines, so it comes out twice.
8. texture = leathery -> Holly
   texture = thin -> Beech
