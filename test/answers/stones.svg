<svg xmlns="http://www.w3.org/2000/svg" xmlns:inkscape="http://www.inkscape.org/namespaces/inkscape" width="70mm" height="40mm" viewBox="0 0 70 40">
<g id="pen1" inkscape:groupmode="layer" inkscape:label="1 black" fill="none" stroke="#000" stroke-width="0.3" stroke-linecap="round" stroke-linejoin="round">
<polyline points="2.265,3.607 8.454,3.973 14.13,4.674 22.619,6.005 34.037,7.025 43.819,9.232 45.443,10.188 47.187,13.012 49.306,14.052 51.657,13.819 54.58,12.264 60.91,14.365 67.853,17.568"/>
<polyline points="67.681,14.239 58.488,10.214 52.457,5.572 50.173,4.91 44.48,5.459 27.908,3.301 17,2"/>
<polyline points="6.506,8.674 8.861,7.071 10.745,6.961 12.723,8.23 14.049,9.572 20.71,9.958 33.12,10.441 35.962,10.829 41.128,11.693 42.325,12.476 43.023,13.129 46.361,15.812 50.444,17.103 57.001,18.377 62.12,20.925 65.611,24.164 67.97,27.758"/>
<polyline points="63.511,30.707 64.284,31.266 64.92,32.515 64.324,34.299 61.792,36.441 57.283,37.981"/>
<polyline points="62.1,32.02 61.703,32.887 59.999,34.535 55.547,36.221 48.47,37.286 34.688,35.894 19.269,32.654 14.528,33.084"/>
<polyline points="16.243,29.067 14.404,31.243 13.118,31.863 10.761,31.821 8.823,30.479 7.541,27.426"/>
<polyline points="2,11 9.004,14.005 12.317,13.836 18.906,12.746 25.095,12.341 29.854,12.431 32.211,12.119 35.548,12.338"/>
<polyline points="38.456,2.034 51.286,3.262 54.825,4.681 62.409,8.722 67.731,10.862"/>
<polyline points="67.615,7.227 55.254,2.109"/>
<polyline points="41.468,13.797 42.705,16.889 44.5,18.429 50.468,20.096 56.895,21.917 60.534,24.173 62.187,26.488 62.439,27.409"/>
<polyline points="61.118,28.46 60.838,28.072 57.906,25.66 52.093,23.506 45.95,22.687 42.673,23.22 40.565,25.116 32.931,25.157"/>
<polyline points="31.123,24.866 30.831,24.488 29.775,19.843 26.718,16.232 24.744,14.96 22.86,15.07 20.564,16.751"/>
<polyline points="27.421,20.262 24.709,21.108 22.398,20.714 20.126,18.303 19.225,17.992 10.188,17.167 2.233,15.565"/>
<polyline points="2.102,19.561 14.901,21.069 27.769,26.17 31.706,27.866 42.637,28.914 44.527,28.705 46.859,27.068 48.744,26.952 50.734,28.203 52.125,29.468 59.275,29.858"/>
<polyline points="61.817,30.117 61.448,30.422 59.869,31.495 52.626,33.906 47.971,34.892 43.754,34.12 32.92,32.307 18.688,28.22 16.935,27.485 15.19,25.219 13.167,23.996 10.805,23.973 7.498,25.842 7.031,25.948 2.304,25.328"/>
<polyline points="2,32 10.531,35.084 21.914,36.377 29.389,37.995"/>
</g>
</svg>
