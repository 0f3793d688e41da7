h2 { padding-top: 1.5rem; border-top: 1px solid var(--border) }

.replies { display: grid; gap: .25rem; margin: 0; padding: 0; list-style: none; outline: 0 }
.replies:empty { display: none }
.replies li { display: flex; align-items: start; gap: .75rem; padding: .75rem; border-radius: var(--radius) }
.replies li.news { background: var(--amber-wash) }
.replies li > div { flex: 1; min-width: 0; display: grid; gap: .2rem }
.replies .label { display: inline-flex; align-items: center; gap: .2rem; color: var(--amber-text); font-weight: 600 }
.replies .row { --gap: .15rem .6rem }
.replies .verdicts { --gap: .5rem; margin-top: .3rem }
.replies .verdicts:empty { display: none }
.replies p { white-space: pre-line; overflow-wrap: anywhere }

.kinds { display: grid; gap: 1rem; grid-template-columns: repeat(auto-fit, minmax(14rem, 1fr)) }
.kinds > div { display: grid; gap: .35rem; align-content: start }
