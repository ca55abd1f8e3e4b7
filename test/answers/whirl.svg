<svg xmlns="http://www.w3.org/2000/svg" xmlns:inkscape="http://www.inkscape.org/namespaces/inkscape" width="40mm" height="40mm" viewBox="0 0 40 40">
<g id="pen1" inkscape:groupmode="layer" inkscape:label="1 a" fill="none" stroke="#000" stroke-width="0.3" stroke-linecap="round" stroke-linejoin="round">
<polyline points="5.966,10.188 9.588,6.405 14.185,3.894 18.848,2.915 24.066,3.366 28.492,5.13 32.589,8.392 35.3,12.31 36.909,17.295 36.936,22.532 35.582,27.101 33.023,31.119 29.455,34.277 25.155,36.33 19.978,37.124 15.261,36.455 10.91,34.512 6.949,31.086 4.399,27.06 2.995,22.015 3.181,16.781 4.941,11.847 5.966,10.188"/>
<polyline points="11,2 8.931,3.193 4.965,6.623 2.02,10.961"/>
<polyline points="2.032,29.06 2.973,30.724 6.321,34.759 10.598,37.792"/>
<polyline points="29.212,37.892 30.868,36.937 34.874,33.555 37.871,29.253"/>
<polyline points="27.893,21.945 28.059,21.081 27.818,17.767 26.272,14.826 23.678,12.749 20.468,11.884 17.182,12.375 14.366,14.14 12.493,16.884 11.873,20.149 12.612,23.389 14.585,26.062 17.463,27.723 20.765,28.093 23.939,27.111 26.455,24.941 27.893,21.945"/>
<polyline points="18.306,15.157 17.264,15.654 15.605,17.346 14.869,20.08 15.695,22.79 17.832,24.648 20.629,25.089 23.234,23.981 24.854,21.658 24.996,18.831 23.615,16.358 21.133,14.996 18.306,15.157"/>
<polyline points="29.27,2.139 33.569,5.14 36.947,9.15 37.9,10.807"/>
</g>
<g id="pen2" inkscape:groupmode="layer" inkscape:label="2 b" fill="none" stroke="#c33" stroke-width="0.3" stroke-linecap="round" stroke-linejoin="round">
<polyline points="25.901,10.565 28.735,13.105 30.547,16.451 31.126,20.212 30.404,23.949 28.466,27.222 25.537,29.652 21.961,30.953 18.156,30.973 14.567,29.71 11.612,27.311 9.639,24.058 8.877,20.329 9.417,16.562 11.193,13.197 14,10.626 17.509,9.152 21.309,8.947 24.956,10.034 25.901,10.565"/>
<polyline points="29.579,9.62 32.251,12.971 33.795,16.968 34.07,21.245 33.049,25.407 30.826,29.072 27.607,31.9 23.689,33.634 19.43,34.112 15.224,33.291 11.457,31.247 8.477,28.167 6.558,24.335 5.877,20.104 6.496,15.863 8.358,12.003 11.292,8.879 15.027,6.779 19.221,5.895 23.486,6.31 27.432,7.985 29.579,9.62"/>
<polyline points="22.041,20.635 21.202,21.768 19.839,22.132 18.547,21.569 17.886,20.323 18.144,18.937 19.209,18.012 20.617,17.951 21.758,18.78 22.136,20.139 22.041,20.635"/>
</g>
</svg>
