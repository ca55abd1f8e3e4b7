page 40 40
margin 2
spacing 3
whirl 20 20 radius 10
pen a #000 band 2
pen b #c33 band 2
simplify 0.2
