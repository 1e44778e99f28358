.school { display: flex; flex-direction: column; min-height: 100dvh }
main { display: flex; flex: 1; flex-direction: column }

.ceiling {
  display: flex;
  justify-content: space-between;
  align-items: center;
  min-height: 3rem;
  padding-inline: 1rem;
  border-bottom: 2px solid var(--ink);
  color: var(--paper);
  background: repeating-linear-gradient(90deg, #5b3a26 0 11rem, #452a1b 11rem 11.15rem);
}

.name { font-family: var(--font-heading); font-size: 1.1rem; font-style: italic }
.ghost { color: inherit }
.ghost:hover { background: #ffffff22 }

/* A short screen has a thinner ceiling. */
@media (height < 30rem) {
  .ceiling { min-height: 2.2rem }
}
