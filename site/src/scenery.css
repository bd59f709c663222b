.patch { fill: var(--patch) }
.specks { stroke: var(--speck); stroke-width: 9; stroke-linecap: round }
.shade { fill: #10201a30 }
.leaves { fill: var(--leaf) }
.sunlit { fill: var(--leaf-light) }
.ballast { stroke: #b3a792 }
.sleepers { stroke: #715540; stroke-dasharray: 30 52 }
.steel { stroke: #474d55 }
.paving { fill: #cfc4b2; stroke: #a2967f; stroke-width: 4 }
.joint { stroke: #c0b4a0; stroke-width: 3 }
.edge { stroke: #fff6d9; stroke-width: 8 }
.bench-frame { stroke: var(--livery-dark); stroke-width: 9; stroke-linecap: round }
.slats { stroke: #a4713f; stroke-width: 12; stroke-linecap: round }
.tub { fill: #b5653f }
text { fill: #635842; font: 700 30px var(--font-heading); letter-spacing: 8px; text-anchor: middle; text-transform: uppercase }
