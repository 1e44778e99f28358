.title {
  position: absolute;
  inset: 9% 29.5% 14%;
  display: grid;
  align-content: space-evenly;
  text-align: center;
  font-size: min(5cqh, 1.9cqw);
}

.title p { font-family: var(--font-heading); font-style: italic; opacity: 0.85 }
h1 { font-size: 3.6em; line-height: 1 }
h1 span { display: block }
.small-words { margin-block: 0.2em; font-size: 0.42em; font-style: italic; font-weight: normal }
.topsy { color: var(--gold); animation: topple 9s ease-in-out 2s infinite }

.extra { position: absolute; width: min(40cqh, 16cqw) }
.extra-0, .extra-2, .extra-3 { top: 0; transform-origin: top; animation: sway 2.8s ease-in-out infinite alternate }
.extra:not(.extra-1) :global(.figure) { rotate: 180deg }
.extra-0 { left: 0 }
.extra-1 { left: 13%; bottom: 0; width: min(36cqh, 14.5cqw) }
.extra-2 { right: 13%; animation-delay: -1s }
.extra-3 { right: 0; width: min(34cqh, 13.5cqw); animation-delay: -2s }

.welcome { display: grid; grid-template-columns: 1fr auto; gap: 0.9rem 2.5rem; align-items: center }
.loss, .kept { grid-column: 1 / -1 }
.kept { display: grid; grid-template-columns: subgrid; row-gap: 0.55rem; align-items: center; padding-bottom: 1rem; border-bottom: 1px solid #2c1c2244 }
.kept p { font: italic bold 1.2rem var(--font-heading) }
.letter { display: grid; gap: 0.3rem }
.letter h2 { font-style: italic }
.choices { display: grid; gap: 0.55rem; text-align: center }
.invitation { color: var(--primary-text); font: italic bold 1rem var(--font-heading) }
.clear { grid-column: -2; justify-self: center; padding: 0.3rem 0.75rem; color: inherit; font-size: 0.875rem; font-weight: normal; text-decoration: underline; opacity: 0.75 }
.segmented { width: 100% }
.segmented button { flex: 1 }

@keyframes topple { 0%, 10% { rotate: 0deg } 25%, 50% { rotate: 180deg } 65%, 100% { rotate: 360deg } }

/* A portrait screen has three children on the ceiling, above the title. */
@media (orientation: portrait) {
  .title { inset: 42% 5% 5%; padding-block: 0.3rem; font-size: min(3.3cqh, 4cqw) }
  .extra { width: min(27cqh, 32cqw) }
  .extra-0 { left: 3% }
  .extra-1 { display: none }
  .extra-2 { inset-inline: 0; margin-inline: auto }
  .extra-3 { right: 3% }

  /* In a room that has shrunk, the title takes one line, and the children get what's left. */
  @container (height < 24rem) {
    .title { inset: auto 4% 0.6rem; height: 5.9rem; padding: 0; border-width: 0.4rem; font-size: min(0.75rem, 3.1cqw) }
    h1 { font-size: 2.6em }
    h1 span { display: inline-block }
    .small-words { margin: 0 0.4em 0 0; font-size: 0.5em }
    .extra { width: min(68cqh - 4.6rem, 28cqw) }
    .extra-0 { left: 6% }
    .extra-3 { right: 6% }
  }
}

/* A narrow screen has the choices below the letter. */
@media (width < 44rem) {
  .welcome { grid-template-columns: 1fr }
}
