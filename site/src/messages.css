/* A message that has its own Dismiss needs no ×. */
:global(.toast > button + .toast-dismiss) { display: none }
