.packed { outline: none; transition: transform 110ms ease-out }
.packed:focus-visible { --case-edge: #0b57ff; --case-edge-width: 9 }
