.shadow { fill: var(--ground-shadow) }
.iron { fill: #272b30 }
.buffer { fill: #79818b }
.red { fill: #92322e; stroke: #4d1917; stroke-width: 4 }
.green { fill: var(--livery); stroke: var(--livery-dark); stroke-width: 4 }
.brass { fill: var(--brass); stroke: #96732b; stroke-width: 4 }
.lining { fill: none; stroke: var(--brass); stroke-width: 4 }
.shine { stroke: #ffffff26; stroke-width: 28; stroke-linecap: round }
.steam { fill: #fff }
.roof { fill: #e9e0cc }
.seams { stroke: #cfc3a8; stroke-width: 4 }
.vent { fill: #00000022; stroke: #00000033; stroke-width: 4 }
