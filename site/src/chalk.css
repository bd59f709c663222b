.chalk { fill: none; stroke-linecap: round; stroke-linejoin: round; pointer-events: none }
.halo { stroke: #fff; stroke-width: 17 }
.chain { stroke: var(--held); stroke-width: 10 }
.contact { fill: var(--held); stroke: #fff; stroke-width: 7; paint-order: stroke }
.loose { fill: #ffffff55; stroke: var(--loose); stroke-width: 8 }
.chevron { fill: var(--loose); stroke: #fff; stroke-width: 4 }
.resting-place { stroke: var(--loose); stroke-width: 5; stroke-dasharray: 2 13 }

.bare { animation: appear 320ms cubic-bezier(0.3, 1.6, 0.6, 1) backwards }
.bare circle { fill: var(--earned); stroke: #b9861c; stroke-width: 5 }
.bare text { fill: #63430a; font: 700 36px var(--font-heading); text-anchor: middle }

@keyframes appear { from { scale: 0 } }
