.who { display: grid; grid-template-columns: 3.2rem auto; align-items: center; gap: 0.7rem; font: bold 1.2rem var(--font-heading) }
.who small { display: block; font-size: 0.85rem; font-style: italic; font-weight: normal }

.found, .missed { display: inline-flex; align-items: center; gap: 0.3rem; font-size: 1rem; font-weight: bold; vertical-align: middle }
.found { color: var(--right) }
.missed { color: var(--wrong); text-decoration: underline }

.entries :global(th) { vertical-align: bottom; white-space: normal }

/* On a compact screen each pupil still has one row, with each mark's word under its sign. */
@media (width < 58rem) {
  .entries { font-size: clamp(0.62rem, 3vw, 0.9rem) }
  .entries :global(table) { table-layout: fixed; width: 100%; min-width: 0; font-size: inherit }
  .entries :global(:is(th, td)) { padding: 0.25rem 0; font-size: inherit; line-height: 1.15; text-align: center }
  .entries :global(:is(th, td):first-child) { width: 30%; text-align: start }
  .entries :global(:is(th, td):last-child) { width: 11% }

  /* The arrow that shows the order goes above its heading. */
  .entries :global(th button) { flex-direction: column-reverse; margin: 0; padding: 0; width: 100%; height: auto; line-height: 1.4 }

  .who { grid-template-columns: 3em auto; gap: 0.35em; font-size: inherit }
  .who div { font-size: 1.3em; white-space: normal }
  .who small { font-size: 0.78em }

  .found, .missed { display: flex; flex-direction: column; justify-content: center; gap: 0.1rem; width: 100%; min-height: 2.75rem; font-size: 0.95em; letter-spacing: -0.02em }
  .entries :global(td svg:not(.portrait)) { width: 1.1rem; height: 1.1rem }
}
