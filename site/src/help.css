.welcome {
  position: absolute;
  inset: 14px 10px auto;
  width: fit-content;
  margin: 0 auto;
  padding: 8px 18px;
  border: 2px solid var(--brass);
  border-radius: 12px;
  background: var(--paper);
  box-shadow: 0 3px 8px var(--ground-shadow);
  font-size: 1rem;
  line-height: 1.3;
  text-align: center;
  pointer-events: none;
}

.help { display: grid; gap: 10px }
.help > * { margin: 0 }
h2 { font-size: 1.6rem; outline: none }
ol { display: grid; gap: 6px; padding-left: 20px }
