.sharing { display: grid; grid-template-columns: minmax(0, 1fr); gap: 10px }
.sharing > * { margin: 0 }
h2 { font-size: 1.6rem; overflow-wrap: anywhere }
textarea { max-height: 24dvh; background: var(--paper-light); font-size: 0.8rem; word-break: break-all; resize: none }
