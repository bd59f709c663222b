.shadow { fill: #10201a44 }
.walls { fill: var(--livery); stroke: var(--livery-dark); stroke-width: 5 }
.fixture { fill: var(--livery) }
.lining { fill: none; stroke: var(--brass); stroke-width: 2.5 }
.brass { fill: var(--brass) }
.window { fill: #c4e6ec; stroke: var(--livery-dark); stroke-width: 3 }
#floor { fill: #b08d5e }
.parquet { fill: #ecd7ae }
.parquet.crosswise { fill: #e5cda0 }
.parquet path { stroke: #b08d5e38; stroke-width: 2 }
.wall-shadow { fill: none; stroke: #33211a26; stroke-width: 10 }
