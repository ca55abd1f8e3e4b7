page 70 40
margin 2
spacing 3
drift 10
grain 40 strength 0.1
sink 62 30 radius 5
circle 10 10 radius 2
circle 12 28 radius 3
circle 24 18 radius 2
circle 50 10 radius 3
circle 48 30 radius 2
box 32 14 40 24
simplify 0.2
