.prayed { flex: none }
.prayed[aria-pressed=true] { border-color: var(--primary); background: var(--primary); color: var(--primary-foreground) }
