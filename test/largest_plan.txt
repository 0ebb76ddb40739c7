# The largest grid, of 4,000,000 cells, with 20 obstacles, under the midnight sun.
latitude 70
date 2027-06-21
ground 500x500

tree Tree 1: at 97,53 radius 5 height 14
building House 1: at 71,131 size 12x9 height 8
tree Tree 2: at 194,106 radius 5 height 14
building House 2: at 142,262 size 12x9 height 8
tree Tree 3: at 291,159 radius 5 height 14
building House 3: at 213,393 size 12x9 height 8
tree Tree 4: at 388,212 radius 5 height 14
building House 4: at 284,44 size 12x9 height 8
tree Tree 5: at 485,265 radius 5 height 14
building House 5: at 355,175 size 12x9 height 8
tree Tree 6: at 92,318 radius 5 height 14
building House 6: at 426,306 size 12x9 height 8
tree Tree 7: at 189,371 radius 5 height 14
building House 7: at 17,437 size 12x9 height 8
tree Tree 8: at 286,424 radius 5 height 14
building House 8: at 88,88 size 12x9 height 8
tree Tree 9: at 383,477 radius 5 height 14
building House 9: at 159,219 size 12x9 height 8
tree Tree 10: at 480,40 radius 5 height 14
building House 10: at 230,350 size 12x9 height 8
