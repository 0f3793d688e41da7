.tools, .sheet { width: 100%; max-width: 46rem; margin-inline: auto }

.sheet { display: grid; gap: 1.3em; padding: clamp(1.25rem, 6vw, 3.5rem); border: 1px solid var(--border); border-radius: 4px; background: var(--card); box-shadow: 0 2px 14px #0000000f; font: 1.2rem/1.5 var(--font-heading); overflow-wrap: anywhere }
.sheet.large { font-size: 1.7rem }
.sheet hgroup { padding-bottom: 1em; border-bottom: 3px double var(--border); text-align: center }
.sheet h1 { font-size: 1.7em }
.sheet hgroup p { font-size: 1em }

.sheet p { max-width: none }
.petition { display: grid; gap: .3em; break-inside: avoid; white-space: pre-line }

/* A service book prints in red what's to be done and not said. */
.rubric { color: light-dark(#a12323, #f0a0a0); font-size: .8em; font-style: italic }
.response strong { display: block }
.sheet footer { padding-top: 1rem; border-top: 1px solid var(--border); color: var(--muted-foreground); font: .85rem var(--font-sans); text-align: center }

@media print {
  .tools { display: none }
  .sheet { max-width: none; padding: 0; border: 0; box-shadow: none }
}
