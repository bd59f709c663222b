nav { flex: 1; display: grid; grid-auto-flow: column; grid-auto-columns: 1fr; gap: 0; max-width: 720px; margin-left: auto }

/* Each stop draws its own stretch of track. */
.stop {
  display: grid;
  justify-items: center;
  gap: 1px;
  min-width: 0;
  padding: 2px 0;
  border-radius: 0;
  background: linear-gradient(var(--brass-half) 0 0) 0 15px / 100% 3px no-repeat;
  color: var(--paper);
  font-size: 0.75rem;
}

.stop b {
  display: grid;
  place-items: center;
  width: 28px;
  height: 28px;
  border: 2px solid var(--brass);
  border-radius: 50%;
  background: var(--livery-dark);
  font-size: 0.8rem;
}

.stop:hover b { background: var(--livery) }
.stop[aria-current="step"] b { background: var(--brass); color: var(--livery-dark) }

.total { margin: 0 0 0 auto; color: var(--earned); font-weight: 700; white-space: nowrap }
