# Hair that's combed down from a crown, past a star.
page 210 297
spacing 1.1
gap 0.6
min-length 4
drift 90 strength 0.7
grain 90 strength 0.25
source 95 60 radius 45
whirl 95 60 radius 45 strength 1.2
whirl 50 230 radius 22 strength -1 pull 0.25
whirl 165 250 radius 16 pull 0.25
polygon 130 135 138 158 162 158 143 173 150 196 130 182 110 196 117 173 98 158 122 158 rim 1.5
