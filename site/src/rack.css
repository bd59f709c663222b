.rack {
  grid-area: rack;
  display: flex;
  justify-content: center;
  gap: 4px;
  padding: 8px 12px 10px;
  border-top: 4px solid var(--brass);
  background: var(--rack-wood);
  box-shadow: inset 0 8px 12px -6px #0008;
  user-select: none;
}

.slot {
  flex: 0 1 126px;
  min-width: 0;
  display: flex;
  flex-direction: column;
  align-items: center;
  justify-content: start;
  gap: 1px;
  padding: 2px 2px 6px;
  border-radius: 10px;
  color: var(--paper);
  font-size: 0.85rem;
  line-height: 1.25;
  text-align: center;
}

.slot:enabled { cursor: grab; touch-action: none }
.slot:enabled:hover { background: var(--rack-hover) }
.slot:focus-visible { outline: 2px solid var(--brass) }

.slot svg { width: 100%; max-width: 116px; height: auto; overflow: visible }
.slot.taken svg { opacity: 0.3 }
.slot small { padding: 1px 8px; border-radius: 9px; color: #e6d2b0; font-size: 0.75rem }
.slot.required small { background: var(--must-travel); color: #fff }
