<svg xmlns="http://www.w3.org/2000/svg" xmlns:inkscape="http://www.inkscape.org/namespaces/inkscape" width="40mm" height="40mm" viewBox="0 0 40 40">
<g id="pen1" inkscape:groupmode="layer" inkscape:label="1 a" fill="none" stroke="#000" stroke-width="0.3" stroke-linecap="round" stroke-linejoin="round">
<polyline points="2,2 19.914,19.914"/>
<polyline points="17.742,14.809 12.211,2.098"/>
<polyline points="7.87,2.214 13.795,10.902"/>
<polyline points="10.112,29.888 2,38"/>
<polyline points="7.815,37.638 16.237,25.447"/>
<polyline points="17.787,26.852 14.261,37.769"/>
<polyline points="29.486,21.835 37.933,23.469"/>
<polyline points="37.816,19.471 29.216,19.726"/>
<polyline points="28.453,17.73 37.686,15.25"/>
</g>
<g id="pen2" inkscape:groupmode="layer" inkscape:label="2 b" fill="none" stroke="#c33" stroke-width="0.3" stroke-linecap="round" stroke-linejoin="round">
<polyline points="17.74,2.44 19.021,12.396"/>
<polyline points="21.506,14.447 24.759,2.452"/>
<polyline points="33.202,2.142 21.267,18.286"/>
<polyline points="29.025,24.128 37.719,28.104"/>
<polyline points="26.606,27.407 35.832,37.753"/>
<polyline points="37.651,33.026 22.267,21.673"/>
<polyline points="18.286,21.267 2.142,33.202"/>
<polyline points="2.295,25.611 13.687,22.001"/>
<polyline points="16.478,19.844 14.567,19.76 2.152,19.21"/>
</g>
<g id="pen3" inkscape:groupmode="layer" inkscape:label="3 c" fill="none" stroke="#08f" stroke-width="0.3" stroke-linecap="round" stroke-linejoin="round">
<polyline points="2.214,7.87 10.902,13.795"/>
<polyline points="2.098,12.211 14.809,17.742"/>
<polyline points="20.14,22.381 20.365,26.199 21.04,37.651"/>
<polyline points="27.19,37.901 22.38,25.925"/>
<polyline points="24.707,17.375 37.648,10.156"/>
<polyline points="37.647,4.359 27.631,13.236"/>
</g>
</svg>
