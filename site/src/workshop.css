:global(dialog.bench) { width: 1060px; max-width: calc(100vw - 32px); padding: 0; scroll-padding-bottom: 110px }

.workshop { display: grid; grid-template-columns: minmax(0, 2fr) minmax(0, 3fr); gap: 12px 24px; align-items: start; max-width: none; padding: 18px 24px 0 }
.heading { grid-column: 1 / -1; display: flex; align-items: center; justify-content: space-between; gap: 8px }
h2 { margin: 0; font-size: 1.6rem; outline: none; overflow-wrap: anywhere }
section { display: grid; grid-template-columns: minmax(0, 1fr); gap: 8px }
.copies { display: grid; overflow-wrap: anywhere }
.copies p { padding: 8px 8px 2px }

.particulars { display: grid; grid-template-columns: minmax(0, 1fr) 4.4rem 4.4rem; gap: 8px }
.particulars :is(input, select) { min-width: 0; background-color: var(--paper-light) }

.floor-plan {
  justify-self: center;
  display: grid;
  grid-template-columns: repeat(var(--columns), minmax(0, 1fr));
  gap: 0;
  width: min(100%, var(--columns) * 52px + 20px);
  margin-top: 6px;
  border: 10px solid var(--livery);
  border-radius: 16px;
  outline: 1.5px solid var(--brass);
  outline-offset: -6px;
  background: var(--floor-wood);
}

.square { display: block; min-height: 0; padding: 0; border-radius: 0; touch-action: manipulation }
.square svg { display: block; width: 100%; height: auto }
.square:focus-visible { outline: 3px solid var(--floor-focus); outline-offset: -3px }
.advice { margin: 0; font-size: 0.85rem; text-align: center }

.catalog {
  display: grid;
  grid-template-columns: repeat(auto-fill, minmax(86px, 1fr));
  gap: 4px;
  padding: 6px;
  border-top: 4px solid var(--brass);
  border-radius: 0 0 10px 10px;
  background: var(--rack-wood);
  user-select: none;
}

/* The tag's row is always there, so that choosing a case moves no other. */
.offer { display: grid; grid-template: 1fr 28px / minmax(0, 1fr); border-radius: 10px; color: var(--paper) }
.offer.chosen { background: var(--paper); color: var(--ink) }
.offer:not(.chosen) .pick { grid-row: span 2; padding-bottom: 28px }
.pick { display: grid; align-content: start; justify-items: center; gap: 0; padding: 4px 0 0; border-radius: 10px; color: inherit; font-size: 0.72rem; line-height: 1.25; text-align: center }
.pick svg { width: 64px; height: 50px }
.pick:focus-visible { outline: 3px solid var(--brass) }
.duty { display: flex; align-items: center; justify-content: center; gap: 3px; border-radius: 0 0 10px 10px; background: var(--paper-dark); font-size: 0.7rem; white-space: nowrap; cursor: pointer }
.duty input { margin: 0 }
.duty.required { background: var(--must-travel); color: #fff }

footer {
  grid-column: 1 / -1;
  position: sticky;
  bottom: 0;
  display: flex;
  flex-wrap: wrap;
  align-items: center;
  justify-content: end;
  gap: 6px 8px;
  margin: 0;
  padding: 10px 0;
  border-top: 2px dashed var(--paper-edge);
  background: var(--paper);
}

footer p { flex: 1 1 16rem; margin: 0; font-size: 0.95rem; line-height: 1.25; overflow-wrap: anywhere }
.refused { color: var(--loose); font-weight: 700 }
.make { min-width: 9rem; font: 700 1.05rem var(--font-heading) }

/* The browser then draws its own arrow, so the room for the look's would hide the number. */
@media (forced-colors: active) {
  .particulars select { padding-right: 0 }
}

@media (hover: hover) {
  .square:hover { filter: brightness(1.08) }
  .offer:not(.chosen):hover { background: var(--rack-hover) }
}
