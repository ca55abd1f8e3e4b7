page 20 16
margin 1
spacing 2
drift 0
seed 7
pen oak #c08a45 band 2
pen salt&pepper #999 band 0
pen ink #000 width 0.5
simplify 0.01
