# A round print: a dark moon in a pale sky, over hills and a lake.
page 210 210
spacing 1.2
gap 0.4
min-length 3
ground bare
drift 0
grain 70 strength 0.18
whirl 62 78 radius 16 pull 0.15

pen sky #7fa8c9
pen night #17203a width 0.4 band 0
pen moss #4f7042 band 0
pen teal #2a8c96 band 0

inlay circle 105 105 radius 88 spacing 2.4
inlay circle 135 68 radius 24 spacing 0.7 drift 60 pen night
inlay polygon 52 142 76 110 90 122 106 104 150 142 rim 2 drift -50 pen moss
inlay bar 58 152 152 152 radius 12 spacing 1 pen teal
