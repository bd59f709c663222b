.turning { transition: transform 160ms ease-out }
.shadow { fill: #1d120a55; pointer-events: none }
.leather { stroke: var(--ink); stroke-width: 4 }
.lid { fill: #ffffff1c; stroke: #fff6e088; stroke-width: 2; stroke-dasharray: 7 6 }
.straps { stroke: var(--ink-half); stroke-width: 12 }
.buckle { fill: #4a3020; stroke: var(--fittings); stroke-width: 3.5 }
.corner { fill: var(--fittings); stroke: var(--fittings); stroke-width: 3; stroke-linejoin: round }
.handle { fill: var(--ink); stroke: var(--fittings); stroke-width: 2 }
.sticker { fill: var(--paper); stroke: var(--ink-soft); stroke-width: 3 }
.emblem { color: #43302a; font-size: 32px }
.tag { fill: #cf2e2e; stroke: #fff; stroke-width: 4; stroke-linejoin: round }
.writing { stroke-linecap: round }
