.destination { display: flex; align-items: center; justify-content: space-between; gap: 8px }
.destination > :global(button) { flex: none }
hgroup { display: grid; gap: 0 }
h2 { margin: 0; font-size: 1.6rem; line-height: 1.15; overflow-wrap: anywhere }
.remark { margin: 0; padding-left: 12px; border-left: 3px solid var(--brass) }
q { font: italic 1.02rem / 1.3 var(--font-heading) }
cite { display: block; color: var(--muted-foreground); font-size: 0.85rem; font-style: normal }

.figures { display: grid; grid-template-columns: 1fr 1fr; gap: 6px; margin: 0; padding: 10px 0; border-block: 2px dashed var(--paper-edge) }
.figures div { display: flex; flex-wrap: wrap; align-items: baseline; gap: 0 8px }
.figures dt { flex-basis: 100% }
.figures dd { margin: 0; font-size: 0.85rem }
.figures dt + dd { font: 700 1.8rem / 1.1 var(--font-heading) }
.best { display: flex; justify-content: space-between; margin: -6px 0 0; font-size: 0.85rem }
