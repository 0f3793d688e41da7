/* On a phone, the parts come as they're written: the story, who can see it, the replies and then a
   visitor's forms. With room for two columns, the middle row lets those forms start beside a long story. */
@media (width > 60rem) {
  .with-aside { grid-template: "story audience" auto "story forms" auto "replies forms" 1fr / minmax(0, 1fr) 23rem; row-gap: 0 }
  article { grid-area: story }
  .audience { grid-area: audience }
  .conversation { grid-area: replies; margin-top: 2rem }
  .visitor-forms { grid-area: forms; margin-top: 1rem }
}

.sunday-words { padding-inline-start: .8rem; border-inline-start: 3px solid var(--primary) }
.sunday-words small { color: var(--muted-foreground) }
.sunday-words p { font: 1.15rem/1.55 var(--font-heading); white-space: pre-line; overflow-wrap: anywhere }
