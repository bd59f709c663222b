hgroup { display: grid; gap: 0 }
h2 { margin: 0; font-size: 1.6rem; line-height: 1.15 }
.remark { margin: 0; padding-left: 12px; border-left: 3px solid var(--brass) }
q { font: italic 1.02rem / 1.3 var(--font-heading) }
cite { display: block; color: var(--muted-foreground); font-size: 0.85rem; font-style: normal }
