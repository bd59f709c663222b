<svg xmlns="http://www.w3.org/2000/svg" viewBox="0 0 32 32" fill="none" stroke="#5d4030" stroke-width="2">
  <rect x="11" y="4" width="10" height="8" rx="2"/>
  <rect x="2" y="9" width="28" height="19" rx="4" fill="#e0763a"/>
  <path d="M 9 9 v 19 M 23 9 v 19"/>
</svg>
