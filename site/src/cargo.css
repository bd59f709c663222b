.packed { outline: none; cursor: grab; transition: transform 110ms ease-out }
.packed.lifted { opacity: 0.18 }
.focus-ring { display: none; fill: none; stroke: var(--floor-focus); stroke-width: 10; pointer-events: none }
.packed:focus-visible:not(.lifted) ~ .focus-ring { display: inline }
.landing { fill-opacity: 0.4; stroke: var(--ink); stroke-width: 4; stroke-dasharray: 12 9; pointer-events: none }
.in-hand { position: fixed; inset: 0; z-index: 5; width: 100%; height: 100%; opacity: 0.93; pointer-events: none }
