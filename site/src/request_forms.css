.side-by-side { display: grid; gap: 1rem; align-items: start; grid-template-columns: repeat(auto-fit, minmax(13rem, 1fr)) }
textarea { min-height: 8rem }

.steps { display: grid; gap: 1.25rem; margin: 0; padding: 0; list-style: none; counter-reset: step; color: var(--muted-foreground) }
.steps li { position: relative; padding-inline-start: 2.75rem; counter-increment: step }
.steps li::before { content: counter(step); position: absolute; inset-inline-start: 0; display: grid; place-items: center; width: 2rem; height: 2rem; border-radius: 50%; background: var(--amber-wash); color: var(--amber-text); font-weight: 700 }
.steps strong { display: block; color: var(--foreground) }
