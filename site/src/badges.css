.candles { display: inline-flex; align-items: end; gap: .5rem; font-size: .875rem; line-height: 1.1; color: var(--muted-foreground) }
.candles.last { color: var(--amber-text); font-weight: 600 }
.candles svg { width: 3rem; height: 1.5rem; flex: none }
.flame { fill: none }
.wax { fill: var(--border) }
.lit .flame { fill: var(--flame) }
.lit .wax { fill: light-dark(#c9b48a, #e6d8b8) }
