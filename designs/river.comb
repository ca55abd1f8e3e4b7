# Stones in a river, with dye in a whirl and in a spring.
gap 0.7
min-length 6
drift 8
grain 120 strength 0.15
whirl 75 70 radius 32 strength 1.3
whirl 215 145 radius 36 strength -1.3 pull 0.12
source 245 50 radius 14

circle 150 100 radius 22
circle 178 62 radius 8
circle 120 160 radius 5
bar 50 150 80 162 radius 9

pen navy #17324d band 7
pen teal #2a8c96 band 3
pen coral #e0583a band 0
dye 75 70 radius 12 pen coral
dye 245 50 radius 12 pen coral
