.stars { color: #ffffff2e; line-height: 1; white-space: nowrap }
.earned { color: var(--earned) }

/* A contrast theme gives them all one color, so those that aren't earned are hollow. */
@media (forced-colors: active) {
  .stars > :not(.earned) { display: inline-block; position: relative; visibility: hidden }
  .stars > :not(.earned)::before { content: "☆"; position: absolute; visibility: visible }
}
