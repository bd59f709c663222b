.game { display: grid; grid-template: auto 1fr / minmax(0, 1fr); min-height: 100dvh }

header {
  display: flex;
  align-items: center;
  justify-content: space-between;
  gap: 4px 20px;
  padding: 10px 20px 8px;
  border-bottom: 3px solid var(--brass);
  background: var(--livery-dark);
  color: var(--paper);
}

h1 { margin: 0; color: inherit; font-size: 1.6rem; white-space: nowrap }
h1 i { color: var(--brass); font-weight: 400 }
.settings { display: flex }
.settings > :global(button) { background: none; color: var(--paper); font-size: 1.1rem }
.settings > :global(button:hover) { background: var(--livery) }

main {
  display: grid;
  grid-template:
    "stage side" minmax(280px, 1fr)
    "rack side" auto
    "rack tools" 122px
    / minmax(0, 1fr) 340px;
}

aside {
  grid-area: side;
  contain: size;
  overflow-y: auto;
  display: flex;
  flex-direction: column;
  gap: 14px;
  padding: 18px 20px;
  border-left: 3px solid var(--brass);
  background: var(--paper);
}

@media (max-width: 1100px) {
  header { column-gap: 10px; padding-inline: 12px }
  h1 { font-size: 1.1rem }
}

@media (max-width: 860px), (max-height: 500px) {
  header { flex-wrap: wrap; column-gap: 4px; padding: 6px 8px 4px }
  main {
    --stage-height: min(80vw, 56dvh);
    grid-template: "stage" var(--stage-height) "rack" auto "tools" auto "side" 1fr / minmax(0, 1fr);
  }
  aside { contain: none; border-left: 0 }

  /* The stage sticks to the top, so a button that takes the focus has to stop short of it. */
  main :global(button) { scroll-margin-top: calc(var(--stage-height) + 4px) }
}

/* In a narrow header, the title takes two lines to leave room for the buttons. */
@media (max-width: 460px), (max-height: 500px) and (min-width: 560px) and (min-aspect-ratio: 5/3) {
  h1 { font-size: 1rem; line-height: 1 }
  h1 i { display: block; font-size: 0.85rem }
}

/* On a phone that's on its side, the stage leaves that column, and stays beside it. */
@media (max-height: 500px) and (min-width: 560px) and (min-aspect-ratio: 5/3) {
  .game { --stage-width: 46vw; padding-left: var(--stage-width) }
  header { padding-block: 0 2px; row-gap: 0 }
  main { --stage-height: 0px }
}
