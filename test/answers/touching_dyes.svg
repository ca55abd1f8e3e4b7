<svg xmlns="http://www.w3.org/2000/svg" xmlns:inkscape="http://www.inkscape.org/namespaces/inkscape" width="20mm" height="16mm" viewBox="0 0 20 16">
<g id="pen1" inkscape:groupmode="layer" inkscape:label="1 ink" fill="none" stroke="#000" stroke-width="0.3" stroke-linecap="round" stroke-linejoin="round">
<polyline points="1.396,2 18.604,2"/>
<polyline points="18.604,12 1.396,12"/>
<polyline points="1.396,14 18.604,14"/>
</g>
<g id="pen2" inkscape:groupmode="layer" inkscape:label="2 red" fill="none" stroke="#c33" stroke-width="0.3" stroke-linecap="round" stroke-linejoin="round">
<polyline points="1.396,4 18.604,4"/>
<polyline points="18.604,6 1.396,6"/>
</g>
<g id="pen3" inkscape:groupmode="layer" inkscape:label="3 gold" fill="none" stroke="#d3a968" stroke-width="0.3" stroke-linecap="round" stroke-linejoin="round">
<polyline points="1.396,8 18.604,8"/>
<polyline points="18.604,10 1.396,10"/>
</g>
</svg>
