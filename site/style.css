@import "stet/look";

@palette { color: #1f5747; gray: warm }

/* A color that's used in several places is named here, along with its see-through forms. */
:root {
  /* The train */
  --livery: #1f5747;
  --livery-dark: #12332b;
  --brass: #d9b45f;
  --brass-half: #d9b45f77;
  --floor-wood: #b08d5e;
  --rack-wood: repeating-linear-gradient(#5d4030 0 26px, #4d3427 26px 29px);
  --rack-hover: #ffffff14;
  --ground-shadow: #10201a44;

  /* Panels, and the cards and fields on them */
  --paper: #faf2de;
  --paper-light: #fffbf0;
  --paper-dark: #e6dabb;
  --paper-edge: #d8c9a3;

  /* The cases */
  --ink: #33211a;
  --ink-half: #33211a77;
  --ink-soft: #33211a44;
  --ink-faint: #33211a26;
  --fittings: #f0cd7a;

  /* Colors that mean something */
  --held: #17734a;
  --loose: #bd2f25;
  --must-travel: #c12b2b;
  --earned: #ffd95e;
  --floor-focus: #0b57ff;

  --font-heading: "Iowan Old Style", "Palatino Linotype", Palatino, Georgia, "Liberation Serif", serif;
}

dialog { background: var(--paper) }
dialog.confirm h2 { overflow-wrap: anywhere }

/* Stet's own notices, such as after a panic, would lie over Depart at the foot of the window. */
#notices { inset: 2px 1rem auto }

h2, h3 { font-family: var(--font-heading) }

.eyebrow {
  margin: 0;
  color: var(--muted-foreground);
  font: 600 0.72rem / 1.4 var(--font-sans);
  letter-spacing: 0.09em;
  text-transform: uppercase;
}

@media (prefers-reduced-motion: reduce) {
  * { animation: none !important; transition: none !important }
}

/* A contrast theme leaves the colors of icons, and of a button that's pressed or current, to the page,
   so the game's own mustn't show there. It has a color for a disabled one, which needs no dimming. */
@media (forced-colors: active) {
  button:is([aria-pressed="true"], [aria-current="step"]) {
    border-color: ButtonText !important;
    outline-color: CanvasText !important;
    background: Highlight !important;
    color: HighlightText !important;

    & :is(b, small, span) { border-color: currentColor !important; background: none !important; color: inherit !important }
  }

  button:disabled { opacity: 1 }
  button > .glyph { color: inherit !important }
}
