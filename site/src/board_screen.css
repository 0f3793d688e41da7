.requests { gap: 1rem }
.story-card footer { justify-content: start; margin: 0; padding: 0 }
.top { align-items: start }
.story-card h2 { font-size: 1.5rem; overflow-wrap: anywhere }
.story-card h2 a { color: inherit; text-decoration: none }
.story-card h2 a:hover { color: var(--primary-text); text-decoration: underline }
.story-card .story { font-size: 1.15rem }
hgroup p { font-size: .9rem }
header hgroup p { font-size: 1rem }

/* The first names come before the stories, unless there's room for them at the side. */
@media (width > 60rem) { .with-aside .names { grid-area: 1 / 2 } }
.names li { justify-content: space-between }
.name { font: 1.3rem var(--font-heading); overflow-wrap: anywhere }

.latest-news { display: grid; gap: .15rem; padding: .7rem 1rem; border-radius: var(--radius); background: var(--amber-wash) }
.latest-news small { color: var(--amber-text); font-weight: 600 }
.latest-news p { white-space: pre-line; overflow-wrap: anywhere }
