/* On a phone, who can see the story comes straight after it, and the replies follow. */
@media (width > 60rem) {
  .with-aside { grid-template-rows: auto 1fr }
  aside { grid-area: 1 / 2 / span 2 }
}

.sunday-words { padding-inline-start: .8rem; border-inline-start: 3px solid var(--primary) }
.sunday-words small { color: var(--muted-foreground) }
.sunday-words p { font: 1.15rem/1.55 var(--font-heading); white-space: pre-line; overflow-wrap: anywhere }
