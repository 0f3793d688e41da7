/* On a phone, who can see the story comes straight after it, and the replies follow. */
@media (width > 60rem) {
  .with-aside { grid-template-rows: auto 1fr }
  aside { grid-area: 1 / 2 / span 2 }
}
