.shadow { fill: var(--ground-shadow) }
.walls { fill: var(--livery); stroke: var(--livery-dark); stroke-width: 5 }
.fixture { fill: var(--livery) }
.lining { fill: none; stroke: var(--brass); stroke-width: 2.5 }
.brass { fill: var(--brass) }
.window { fill: #c4e6ec; stroke: var(--livery-dark); stroke-width: 3 }
#floor { fill: var(--floor-wood) }
.parquet { fill: #ecd7ae }
.parquet.crosswise { fill: #e5cda0 }
.parquet path { stroke: #b08d5e38; stroke-width: 2 }
.wall-shadow { fill: none; stroke: var(--ink-faint); stroke-width: 10 }
