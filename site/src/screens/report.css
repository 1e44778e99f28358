.report {
  display: grid;
  flex: 1;
  grid-template-columns: repeat(2, minmax(0, 36rem));
  place-content: start center;
  gap: 1.5rem;
  padding: 1.25rem clamp(0.7rem, 2vw, 1.5rem) 3rem;
  color: var(--ink);
  background: linear-gradient(#8fb5a9, #b7d3c5 4rem);
}

/* A late press on the last lineup would otherwise land on whatever has taken its place. */
.arriving { pointer-events: none }

header { display: flex; flex-wrap: wrap; grid-column: 1 / -1; justify-content: space-between; align-items: center; gap: 0.75rem }
.row :global(button) { flex: auto }
hgroup p { color: inherit; font: italic 1.1rem var(--font-heading) }
h1 { font-size: clamp(1.6rem, 4vw, 2.5rem); outline: none; scroll-margin-top: 8rem }

.marks, .results { display: grid; align-content: start; gap: 0.6rem }
.mix-ups { font: 1.1rem / 1.25 var(--font-heading) }
.finding { color: var(--gold); font: italic 1.3rem / 1.25 var(--font-heading) }
.aside { font-size: 0.9rem; opacity: 0.85 }

.register { display: grid; grid-column: 1 / -1; gap: 0.4rem }
.mistakes { display: flex; flex-direction: column }
.star { display: grid; flex: 1; place-content: center; justify-items: center; gap: 1rem; padding: 1rem; font: italic 1.3rem var(--font-heading) }
.star svg { width: 11rem; rotate: -8deg; fill: var(--gold); stroke: var(--ink); stroke-width: 2; stroke-linejoin: round }

/* A compact screen has one column. */
@media (width < 58rem) {
  .report { grid-template-columns: minmax(0, 42rem) }
}

/* On an upright phone, the register needs nearly all of the width. */
@media (width < 30rem) {
  .report .register { padding-inline: 0.4rem }
  .register > :is(h2, p) { padding-inline: 0.5rem }
}
