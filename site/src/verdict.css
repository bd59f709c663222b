.board {
  grid-area: rack;
  z-index: 1;
  display: flex;
  flex-wrap: wrap;
  place-content: center;
  align-items: center;
  gap: 10px 28px;
  padding: 12px 28px;
  border-top: 4px solid var(--brass);
  background: var(--livery-dark);
  color: var(--paper);
}

.award { font-size: 2.8rem; animation: stamp 450ms cubic-bezier(0.3, 1.4, 0.6, 1) }
.call { flex: 0 1 400px; text-align: center }
h3 { margin: 0; color: inherit; font-size: 1.9rem; font-style: italic; line-height: 1.2 }
p { margin: 4px 0 0; color: #e6dcc0; font-size: 1rem; text-wrap: balance; overflow-wrap: anywhere }
.choices { display: flex; gap: 10px }
.choices:empty { display: none }
button { min-height: 44px; padding-inline: 18px; border: 1.5px solid var(--brass); background: none; color: inherit; font-size: 1rem }
button:hover { filter: brightness(1.12) }
button:focus-visible { outline: 2px solid var(--paper); outline-offset: 2px }
.brass { background: var(--brass); color: var(--livery-dark); font-weight: 700 }

@keyframes stamp { from { scale: 0.2; opacity: 0 } }
