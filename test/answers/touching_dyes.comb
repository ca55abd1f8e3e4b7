page 20 16
margin 1
spacing 2
drift 0
pen ink #000
pen red #c33 band 0
pen gold #d3a968 band 0
dye 10 6 radius 2 pen red
dye 5 9 radius 1 pen gold
simplify 0.01
