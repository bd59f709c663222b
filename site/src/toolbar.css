.toolbar {
  grid-area: tools;
  display: grid;
  gap: 8px;
  padding: 6px 20px 18px;
  border-left: 3px solid var(--brass);
  background: var(--paper);
}

.tools { display: flex; justify-content: space-between }
.tools button { gap: 5px; padding-inline: 8px }
.depart { min-height: 52px; border-radius: 12px; font: 700 1.35rem var(--font-heading) }
