/* A message that has its own Dismiss needs no ×. */
:global(.toast > button + .toast-dismiss) { display: none }

/* Messages keep clear of the floor, the verdict and the toolbar. If there are too many for their
   room they scroll, from the newest. The list's own max-height is inline. */
.messages {
  --toasts-inset: auto 12px 128px auto;
  --room: calc(100dvh - 210px);
  display: flex;
  flex-direction: column;
  gap: 4px;
  width: 313px;
  max-height: var(--room) !important;
  overflow: auto;
  scrollbar-width: thin;
}

.messages > :global(.toast) { flex: none; margin: 0; border-color: var(--brass); box-shadow: none; animation: none; overflow-wrap: anywhere }

/* They end in the scenery above the car, and grow up over the header. */
@media (max-width: 860px), (max-height: 500px) {
  .messages {
    --room: calc(84px + min(10vw, 7dvh));
    --toasts-inset: auto 6px calc(100% - var(--room) - 2px);
    width: auto;
  }

  .messages > :global(.toast) { padding-block: 2px; font-size: 0.8rem; line-height: 1.2 }
}

/* There they'd cover the workshop's fields or its footer, so in a dialog they go to the top. */
:global(dialog) .messages { --toasts-inset: 2px max(6px, 50% - 240px) auto; --room: 20dvh; width: auto }

/* Beside the rack, the floor is never higher than a fifth of the way down. */
@media (max-height: 500px) and (min-width: 560px) and (min-aspect-ratio: 5/3) {
  .messages { --room: calc(20dvh - 4px); --toasts-inset: 2px auto auto 6px; flex-wrap: wrap; width: fit-content; max-width: calc(100vw - 12px) }
  .messages > :global(.toast) { width: calc(var(--stage-width) - 15px) }
}
