.all-done { display: flex; align-items: center; gap: .5rem; color: var(--muted-foreground) }
.contact { margin-top: .35rem }
blockquote { margin: .35rem 0 0; padding: 0 0 0 .8rem; border-inline-start: 3px solid var(--flame); color: inherit }

.waiting-news { margin-top: .35rem; padding: .6rem .8rem; border-radius: var(--radius); background: var(--amber-wash) }
.waiting-news small { color: var(--amber-text); font-weight: 600 }
.waiting-news p { white-space: pre-line; overflow-wrap: anywhere }
