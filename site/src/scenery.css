.planks { stroke: #2a160c; stroke-opacity: 0.35; stroke-width: 1.5 }
.apron { fill: #53301a }
.lip { fill: #94592b }
.shadow { fill: #0005 }
.channel { fill: #081716 }
.rail { fill: none; stroke: url(#brass); stroke-width: 12 }
.rivet { fill: #5e3d0e }
.leg { fill: none; stroke: #96691f; stroke-width: 7; stroke-linecap: round }
.brass { fill: url(#brass) }
.sweet { stroke: #0005 }
.glass { fill: #cfeee622; stroke: #cfeee666; stroke-width: 2 }
.glint { stroke: #fff7; stroke-width: 4; stroke-linecap: round }
