.turntable { display: grid; gap: 0.9rem; padding-top: 1rem }
.pair { display: grid; grid-template-columns: 1fr 1fr; gap: 0.5rem }

figure { display: grid; gap: 0.35rem; margin: 0 }
figcaption { margin: 0; font-size: 1rem; font-weight: bold; text-align: center }
.visitor figcaption { color: var(--wrong) }
.real figcaption { color: var(--right) }

.explanation { display: grid; align-content: center; min-height: 2.6em; font: italic 1.2rem / 1.3 var(--font-heading); text-align: center }
.handle { display: flex; align-items: center; gap: 1rem }
.handle input { flex: 1; min-width: 0 }
