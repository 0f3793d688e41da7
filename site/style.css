@import "stet/look";

/* Pulpit-fall plum on hymn-book paper, with type a size up for older eyes. */
@palette { color: #6b2d4f; gray: warm }

:root {
  --font-size: 17px;
  --font-heading: "Iowan Old Style", "Palatino Linotype", Palatino, Georgia, "Liberation Serif", serif;
  --radius: 10px;
  --spacing: 4.6px;
  --background: light-dark(#faf6ee, #191514);
  --flame: #e8a020;
  --amber-text: light-dark(#8a4b00, #f2b75c);
  --amber-wash: light-dark(#fbf0d9, #33281a);
}

main.flow:not(.narrow) { max-width: 68rem }
h1 { font-size: 2.1rem; line-height: 1.15 }
h2 { font-size: 1.45rem }
h2, h3 { font-family: var(--font-heading); font-weight: 700 }
main p { margin-block: 0 }
main hgroup p { margin-top: .3rem }
main.flow > * + p { margin-top: 1.25rem }
main.flow > section { border-top: 1px solid var(--border) }
.with-aside form { max-width: none }
h1, h3, .story, .excerpt { overflow-wrap: anywhere }
.brand { font-family: var(--font-heading); font-size: 1.2rem; white-space: nowrap }
nav .badge { padding-inline: .45em; border-radius: 1em; background: var(--primary); color: var(--primary-foreground) }
.account { display: flex; align-items: center; gap: .5rem; margin-inline-start: auto; color: inherit; text-decoration: none }
@media (width <= 74rem) { .account .name { display: none } }
@media (48rem <= width <= 60rem) { .brand span { display: none } }
.spread { justify-content: space-between }
.form-card { max-width: 30rem }

/* A main column, with cards beside it if there's room. */
.with-aside { display: grid; gap: 2rem 3rem; align-items: start; grid-template-columns: minmax(0, 1fr) }
.with-aside aside :is(h2, legend) { font: 700 1.25rem var(--font-heading) }
@media (width > 60rem) { .with-aside { grid-template-columns: minmax(0, 1fr) 23rem } }

.story { font: 1.25rem/1.55 var(--font-heading); white-space: pre-line }
.contact { display: flex; align-items: start; gap: .6rem; overflow-wrap: anywhere }
.contact svg { flex: none; margin-top: .25rem; color: var(--primary-text) }
.contact small { display: block; color: var(--muted-foreground) }
.excerpt { display: -webkit-box; -webkit-box-orient: vertical; -webkit-line-clamp: 2; overflow: hidden }

.requests { display: grid; gap: .75rem; margin: 0; padding: 0; list-style: none }
.requests:empty { display: none }
.request-row { position: relative; display: flex; flex-wrap: wrap; gap: .75rem 2rem; padding: 1rem 1.25rem; border: 1px solid var(--border); border-radius: var(--radius); background: var(--card) }
.request-row:hover { border-color: var(--primary) }
.request-row > :first-child { flex: 1 1 20rem; min-width: 0; display: grid; gap: .25rem; align-content: start }
.request-row h3 { font-size: 1.25rem }
.request-row h3 a { color: inherit; text-decoration: none }
.request-row h3 a::after { content: ""; position: absolute; inset: 0 }
.request-row small { color: var(--muted-foreground) }
.signs { flex: 0 1 18rem; display: flex; flex-direction: column; align-items: start; gap: .6rem }

.visit { display: grid; gap: .1rem; overflow-wrap: anywhere }
.visit small { color: var(--muted-foreground) }
#visits:empty { display: none }

.choices { display: grid; gap: .5rem; padding: 0; border: 0 }
.choices.nested { margin-inline-start: 1.5rem }
.choice { display: flex; align-items: start; gap: .75rem; padding: .65rem .8rem; border: 1px solid var(--border); border-radius: var(--radius); cursor: pointer }
.choice:has(:checked) { border-color: var(--primary); background: color-mix(in srgb, var(--primary) 7%, transparent) }
.choice input { flex: none; margin-top: .2rem }
.choice span { display: grid; gap: .1rem }
.choice small { color: var(--muted-foreground); font-weight: 400 }

.sign-in { width: 100%; max-width: 26rem; margin-inline: auto }
main > .sign-in { margin-top: 8vh }
.sign-in hgroup { justify-items: center; text-align: center }
.sign-in hgroup svg { width: 3rem; height: 3rem; margin-inline: auto; color: var(--primary-text); stroke-width: 1.25 }
.sign-in h1 { font-size: 1.7rem }
.signed-out { visibility: hidden }
.sign-in-again { width: 26rem; border: 0; background: none; box-shadow: none }
.sign-in-again[open] { display: grid; gap: 1rem }
.sign-in-again > .row { order: -1 }
.sign-in-again::backdrop { background: var(--background) }
fieldset[name=code] { display: contents }

@media print {
  :root { --background: #fff }
  .shell > header { display: none }
}
