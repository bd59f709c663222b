.packed { outline: none; cursor: grab; transition: transform 110ms ease-out }
.packed:focus-visible { --case-edge: #0b57ff; --case-edge-width: 9 }
.packed.lifted { opacity: 0.18 }
.landing { fill-opacity: 0.4; stroke: #33211a; stroke-width: 4; stroke-dasharray: 12 9; pointer-events: none }
.in-hand { position: fixed; inset: 0; z-index: 5; width: 100%; height: 100%; opacity: 0.93; pointer-events: none }
