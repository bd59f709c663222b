.toolbar {
  grid-area: tools;
  display: grid;
  gap: 8px;
  padding: 6px 20px 18px;
  border-left: 3px solid var(--brass);
  background: var(--paper);
}

.tools { display: flex; justify-content: space-between }
.tools button { gap: 5px; padding-inline: 8px }
.depart { min-height: 52px; border-radius: 12px; font: 700 1.35rem var(--font-heading) }

@media (max-width: 860px), (max-height: 500px) {
  .toolbar { grid-template-columns: 1fr 1fr; padding: 8px 12px 0; border-left: 0 }
  .tools button { flex-direction: column; gap: 2px; height: auto; padding: 4px 7px; font-size: 0.75rem }
  .depart { font-size: 1.15rem }
}
