.who { display: grid; grid-template-columns: 3.2rem auto; align-items: center; gap: 0.7rem; font: bold 1.2rem var(--font-heading) }
.who small { display: block; font-size: 0.85rem; font-style: italic; font-weight: normal }

.found, .missed { display: inline-flex; align-items: center; gap: 0.3rem; font-size: 1rem; font-weight: bold; vertical-align: middle }
.found { color: var(--right) }
.missed { color: var(--wrong); text-decoration: underline }
