# A plank with three knots.
spacing 1.2
gap 0.6
min-length 10
drift 0
grain 160 strength 0.16
grain 25 strength 0.05

whirl 85 78 radius 14 strength 1.6
whirl 205 135 radius 18 strength -1.6
whirl 235 55 radius 6 strength 1.5
circle 205 135 radius 3

pen walnut #4a2c17 width 0.4 band 2
pen honey #c08a45 band 5
pen sienna #8f5226 band 1
pen straw #d3a968 band 3
