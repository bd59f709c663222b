section { display: grid; gap: 8px }
p { margin: 0; font-size: 0.85rem }
.lurches { display: grid; grid-template-columns: 1fr 1fr; gap: 6px }
.holds { --tone: var(--held) }
.slides { --tone: var(--loose) }

.lurch {
  display: grid;
  grid-template-columns: auto 1fr;
  gap: 0 8px;
  align-items: center;
  padding: 6px 8px;
  border: 1px solid var(--paper-edge);
  border-radius: 9px;
  background: var(--paper-light);
  font-size: 0.88rem;
  line-height: 1.2;
  text-align: left;
}

.lurch:disabled { opacity: 1; cursor: default }
.lurch:enabled:hover { border-color: var(--livery) }
.lurch[aria-pressed="true"] { border-color: var(--livery-dark); box-shadow: 0 0 0 1.5px var(--livery-dark) }
.lurch small { color: var(--tone, #75694f); font-size: 0.8rem }

.arrow {
  grid-row: span 2;
  display: grid;
  place-items: center;
  width: 28px;
  height: 28px;
  border-radius: 50%;
  background: var(--tone, #a3967a);
  color: #fff;
  font-size: 1rem;
  transition: background-color 200ms;
}

.fates { display: grid; gap: 2px; margin: 0; padding: 0; list-style: none; font-size: 0.85rem; line-height: 1.25 }
.fates li { margin: 0; padding-left: 8px; border-left: 3px solid var(--tone, var(--held)) }
