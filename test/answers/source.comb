page 40 40
margin 2
spacing 4
min-length 3
source 20 20 radius 10
pen a #000 band 3
pen b #c33 band 3
pen c #08f band 3
simplify 0.05
