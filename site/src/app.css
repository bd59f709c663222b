/* The page's frame, and every rule that depends on the window's size. There are three layouts.

   Wide      The car is above the rack, with the ticket and the toolbar beside them.
   Small     The window is up to 860 pixels wide, or up to 500 high. Everything is in one column.
   Sideways  A small window that's shaped like a phone on its side. The car is beside that column.

   Each part's own sheet gives its wide layout. This sheet comes after them all, so the queries
   below override them. */

.game { display: grid; grid-template: auto 1fr / minmax(0, 1fr); min-height: 100dvh }

header {
  display: flex;
  align-items: center;
  justify-content: space-between;
  gap: 4px 20px;
  padding: 10px 20px 8px;
  border-bottom: 3px solid var(--brass);
  background: var(--livery-dark);
  color: var(--paper);
}

h1 { margin: 0; color: inherit; font-size: 1.6rem; white-space: nowrap }
h1 i { color: var(--brass); font-weight: 400 }
.settings { display: flex }
.settings > :global(button) { background: none; color: var(--paper); font-size: 1.1rem }
.settings > :global(button:hover) { background: var(--livery) }

main {
  display: grid;
  grid-template:
    "stage side" minmax(280px, 1fr)
    "rack side" auto
    "rack tools" 122px
    / minmax(0, 1fr) 340px;
}

aside {
  grid-area: side;
  contain: size;
  overflow-y: auto;
  display: flex;
  flex-direction: column;
  gap: 14px;
  padding: 18px 20px;
  border-left: 3px solid var(--brass);
  background: var(--paper);
}

/* Wide, but short of room for the map. */
@media (max-width: 1100px) {
  header { column-gap: 10px; padding-inline: 12px }
  h1 { font-size: 1.1rem }
}

/* Small. */
@media (max-width: 860px), (max-height: 500px) {
  header { flex-wrap: wrap; column-gap: 4px; padding: 6px 8px 4px }
  main {
    --stage-height: min(80vw, 56dvh);
    grid-template: "stage" var(--stage-height) "rack" auto "tools" auto "side" 1fr / minmax(0, 1fr);
  }
  aside { contain: none; border-left: 0 }

  /* The stage sticks to the top, so a button that takes the focus has to stop short of it. */
  main :global(button) { scroll-margin-top: calc(var(--stage-height) + 4px) }

  header :global(nav) { order: 1; flex-basis: 100%; max-width: none }
  :global(.stop) { font-size: 0.55rem }
  :global(.stop b) { width: 25px; height: 25px; margin-top: 2px }

  :global(.to-charters) { flex-direction: column; gap: 0; padding: 0 2px 0 6px; border: 0; font-size: 0.7rem; line-height: 1.1 }
  :global(.to-charters > svg) { color: var(--brass); font-size: 1.05rem }

  :global(.welcome) { top: 3px; padding: 2px 10px; font-size: 0.78rem }
  :global(.welcome b) { display: block }

  :global(.rack) { flex-wrap: wrap; gap: 0; padding-inline: 4px }
  :global(.slot) { flex-basis: min(25%, 104px); font-size: 0.75rem }
  :global(.slot > svg) { max-width: 78px }

  :global(.board) { padding-inline: 14px }
  :global(.board h3) { font-size: 1.5rem }
  :global(.award) { flex-basis: 100%; font-size: 2rem; text-align: center }

  :global(.toolbar) { grid-template-columns: 1fr 1fr; padding: 8px 12px 0; border-left: 0 }
  :global(.tools button) { flex-direction: column; gap: 2px; height: auto; padding: 4px 7px; font-size: 0.75rem }
  :global(.depart) { font-size: 1.15rem }

  /* Messages end in the scenery above the car, and grow up over the header. */
  :global(.messages) {
    --room: calc(84px + min(10vw, 7dvh));
    --toasts-inset: auto 6px calc(100% - var(--room) - 2px);
    width: auto;
  }
  :global(.messages > .toast) { padding-block: 2px; font-size: 0.8rem; line-height: 1.2 }

  :global(dialog.bench) { inset: 0; width: 100%; max-width: none; height: 100dvh; max-height: none; margin: 0; border: 0; border-radius: 0 }
  :global(.workshop) { gap: 8px 16px; padding: 8px 12px 0 }
  :global(.workshop h2) { font-size: 1.3rem }
  :global(.workshop footer) { padding-block: 6px }
}

/* Small by its width. The car stays in sight while the player scrolls down to the lurches. */
@media (max-width: 860px) {
  :global(.stage) { position: sticky; top: 0; z-index: 2 }
}

/* A small window's workshop has one column, unless the window is low and has room for two. */
@media (max-width: 860px) and (min-height: 501px), (max-width: 559px) {
  :global(.workshop) { grid-template-columns: minmax(0, 1fr) }
}

@media (max-height: 500px) and (min-width: 560px) {
  :global(dialog.bench) { scroll-padding-bottom: 64px }
  :global(.workshop) { grid-template-columns: repeat(2, minmax(0, 1fr)) }
  :global(.floor-plan) { width: min(100%, var(--columns) * 36px + 20px) }
}

/* Small and narrow. A charter's four buttons only fit across with their icons on top. */
@media (max-width: 460px) {
  :global(.deeds > button) { flex: 1; flex-direction: column; gap: 0; height: auto; padding: 4px 0; font-size: 0.75rem }
}

/* Narrow or sideways. The title takes two lines, to leave room for the buttons. */
@media (max-width: 460px), (max-height: 500px) and (min-width: 560px) and (min-aspect-ratio: 5/3) {
  h1 { font-size: 1rem; line-height: 1 }
  h1 i { display: block; font-size: 0.85rem }
}

/* Sideways. */
@media (max-height: 500px) and (min-width: 560px) and (min-aspect-ratio: 5/3) {
  .game { --stage-width: 46vw; padding-left: var(--stage-width) }
  header { padding-block: 0 2px; row-gap: 0 }
  main { --stage-height: 0px }
  :global(.stage) { position: fixed; inset: 0 auto 0 0; width: var(--stage-width); border-right: 3px solid var(--brass) }

  /* Two rows of slots have to fit between the header and Depart. */
  :global(.rack) { padding-block: 2px }
  :global(.slot) { flex-basis: 25%; padding-bottom: 2px }
  :global(.slot > svg) { max-width: clamp(32px, 50dvh - 125px, 78px) }

  /* Messages have the top fifth of the window, which the floor never reaches. */
  :global(.messages) { --room: calc(20dvh - 4px); --toasts-inset: 2px auto auto 6px; flex-wrap: wrap; width: fit-content; max-width: calc(100vw - 12px) }
  :global(.messages > .toast) { width: calc(var(--stage-width) - 15px) }
}
