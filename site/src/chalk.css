.chalk { fill: none; stroke-linecap: round; stroke-linejoin: round; pointer-events: none }
.halo { stroke: #fff; stroke-width: 17 }
.chain { stroke: var(--held); stroke-width: 10 }
.contact { fill: var(--held); stroke: #fff; stroke-width: 7; paint-order: stroke }
.loose { fill: #ffffff55; stroke: var(--loose); stroke-width: 8 }
.chevron { fill: var(--loose); stroke: #fff; stroke-width: 4 }
.resting-place { stroke: var(--loose); stroke-width: 5; stroke-dasharray: 2 13 }
