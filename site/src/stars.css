.stars { color: #ffffff2e; line-height: 1; white-space: nowrap }
.earned { color: #ffd95e }
