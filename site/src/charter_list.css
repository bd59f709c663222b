.to-charters {
  display: flex;
  align-items: center;
  gap: 6px;
  padding: 7px 12px;
  border: 1.5px solid var(--brass);
  border-radius: 10px;
  color: var(--paper);
  font: 700 0.95rem var(--font-heading);
}

.to-charters:hover { background: var(--livery) }
.to-charters:focus-visible { outline: 2px solid var(--paper) }

/* Only the list scrolls, so the way to the workshop stays in view. */
.office { display: grid; grid-template: auto minmax(0, 1fr) auto / minmax(0, 1fr); gap: 12px; max-height: calc(100dvh - 90px); outline: none }
.office > * { margin: 0 }
h2 { font-size: 1.6rem; outline: none }
footer { display: flex; flex-wrap: wrap; justify-content: space-between; gap: 8px }

.charters { display: grid; grid-template-columns: minmax(0, 1fr); gap: 8px; overflow-y: auto; padding: 4px; list-style: none }
li { margin: 0; border: 1px solid var(--paper-edge); border-left: 3px solid var(--brass); border-radius: 9px; background: var(--paper-light) }
li[aria-current="true"] { border-color: var(--livery) }

.open { display: grid; grid-template-columns: minmax(0, 1fr) auto; gap: 0 10px; align-items: center; width: 100%; padding: 8px 12px; text-align: left }
.open:hover b { text-decoration: underline }
.open b { font: 700 1.15rem / 1.25 var(--font-heading); overflow-wrap: anywhere }
.open small { color: var(--muted-foreground); font-size: 0.82rem }
.earnings { grid-area: 1 / 2 / 3; padding: 3px 10px; border-radius: 14px; background: var(--livery-dark) }

.deeds { display: flex; justify-content: end; border-top: 2px dashed var(--paper-dark) }
.deeds > :global(button) { gap: 5px; padding-inline: 10px; font-size: 0.85rem }
