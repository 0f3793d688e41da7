.announced { display: contents }

.namesakes { display: grid; gap: .5rem; padding: .9rem 1rem; border: 0; border-radius: var(--radius); background: var(--amber-wash) }
h2 { margin: 0; font-size: 1.15rem; color: var(--amber-text) }
ul { display: grid; gap: .4rem; margin: 0; padding: 0; list-style: none }
li { display: flex; flex-wrap: wrap; align-items: center; justify-content: space-between; gap: .35rem 1rem; padding: .55rem .75rem; border-radius: var(--radius); background: var(--card) }
li > :first-child { display: grid; justify-items: start; min-width: 0; overflow-wrap: anywhere }
a { font-weight: 600 }
small { color: var(--muted-foreground) }
