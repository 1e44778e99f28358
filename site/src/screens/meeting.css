.meeting { display: flex; justify-content: center; align-items: end; gap: 4cqw; height: 100% }

/* A lineup's room is at least 12rem high, and its children are then nearly 7rem wide. */
.pupil { width: min(max(62cqh, 7rem), 36cqw); animation: step-in 0.5s ease-out }

.nameplate {
  align-self: center;
  display: grid;
  place-content: center;
  width: min(max(90cqh, 15rem), 44cqw);
  min-height: 52cqh;
  margin-bottom: 10cqh;
  font-family: var(--font-heading);
  font-size: max(min(5cqh, 2.4cqw), 0.65rem);
  text-align: center;
}

h1 { font-size: 3.6em; line-height: 1.2; animation: chalk-in 0.7s linear }
p { font-style: italic; color: var(--gold) }
.twin { margin-bottom: 0.3em; color: inherit; font-size: 1.3em; font-weight: bold }

@keyframes step-in { from { translate: -12cqw 0; rotate: -5deg; opacity: 0 } }
@keyframes chalk-in { from { clip-path: inset(0 100% 0 0) } to { clip-path: inset(0) } }

/* A portrait screen has the nameplate above the pupil. */
@media (orientation: portrait) {
  .meeting { flex-direction: column-reverse; justify-content: space-between; align-items: center; gap: 0 }
  .pupil { width: min(48cqh, 80cqw) }
  .nameplate { width: 88cqw; min-height: 0; margin: 3cqh 0 0; padding-block: 1cqh; font-size: max(min(3.2cqh, 4.2cqw), 0.65rem) }
  h1 { font-size: 3em }
  h1:has(+ .twin) { font-size: 2.3em }
  .twin { margin: 0; font-size: 1.15em; line-height: 1.1 }

  /* In a room that has shrunk, the nameplate has a thinner frame. */
  @container (height < 20rem) {
    .nameplate { border-width: 0.3rem }
  }
}
