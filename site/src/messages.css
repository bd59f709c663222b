/* A message that has its own Dismiss needs no ×. */
:global(.toast > button + .toast-dismiss) { display: none }

/* Messages keep clear of the floor, the verdict and the toolbar. If there are too many for their
   room they scroll, from the newest. The list's own max-height is inline. */
.messages {
  --toasts-inset: auto 12px 128px auto;
  --room: calc(100dvh - 210px);
  display: flex;
  flex-direction: column;
  gap: 4px;
  width: 313px;
  max-height: var(--room) !important;
  overflow: auto;
  scrollbar-width: thin;
}

.messages > :global(.toast) { flex: none; margin: 0; border-color: var(--brass); box-shadow: none; animation: none; overflow-wrap: anywhere }

/* In a dialog they go to the top in any window, clear of the workshop's fields and its footer. */
:global(dialog) .messages { --toasts-inset: 2px max(6px, 50% - 240px) auto; --room: 20dvh; width: auto }
