.lineup {
  --width: min(56cqh, 22cqw);
  display: grid;
  grid-template-columns: repeat(4, var(--width));
  grid-auto-rows: minmax(0, 1fr);
  justify-content: center;
  column-gap: 0.5cqw;
  height: 100%;
  outline: none;
}

.member {
  position: relative;
  display: flex;
  justify-content: start;
  align-items: center;
  gap: 1.5cqh;
  height: 100%;
  background: none;
  outline: none;
  cursor: pointer;
  transition: opacity 0.3s;
}

.body { display: block; flex: none; width: var(--width); transition: scale 0.15s }

.upright .member { flex-direction: column-reverse; justify-content: flex-start }
.upright .body { transform-origin: bottom; animation: drop 0.5s ease-in }
.inverted .member { flex-direction: column }
.inverted .body { transform-origin: top; animation: rise 0.5s ease-out }
.inverted :global(.figure) { rotate: 180deg }

.tag {
  z-index: 1;
  display: flex;
  flex: none;
  justify-content: center;
  align-items: center;
  gap: 0.3em;
  min-width: 2em;
  height: 2em;
  border: 2px solid var(--ink);
  border-radius: 1em;
  color: var(--ink);
  background: var(--paper);
  font-size: clamp(0.85rem, 3.6cqmin, 1.3rem);
  font-weight: bold;
  white-space: nowrap;
}

.tag.right, .tag.wrong { padding-inline: 0.7em; animation: pop 0.25s ease-out }
.right { color: white; background: var(--right) }
.wrong { color: white; background: var(--wrong) }

.member:focus-visible .tag { outline: 3px solid var(--ink); outline-offset: 3px }
.answered .member { cursor: default }
.answered .member:not(.picked) { opacity: 0.3 }

@media (hover: hover) {
  .lineup:not(.answered) .member:hover .body { scale: 1.03 }
  .lineup:not(.answered) .member:hover .tag { background: var(--gold) }
}

.progress { display: grid; gap: 0.25rem; justify-items: end; font-size: 0.9rem; white-space: nowrap }
.ticks { display: grid; grid-template-columns: repeat(16, 1.1rem); gap: 2px }
.tick { display: grid; place-items: center; aspect-ratio: 1; border-radius: 3px; box-shadow: inset 0 0 0 1px #2c1c2244 }
.tick :global(svg) { width: 80%; height: auto; stroke-width: 3.5 }

@keyframes drop { 0% { translate: 0 -25%; opacity: 0 } 65%, 100% { translate: 0 0; opacity: 1 } 82% { translate: 0 -3% } }
@keyframes rise { 0% { translate: 0 25%; opacity: 0 } 65%, 100% { translate: 0 0; opacity: 1 } 82% { translate: 0 3% } }
@keyframes pop { from { scale: 0.4 } }

/* A portrait screen has two rows, and a beam that is one row's floor and the other's ceiling. */
@media (orientation: portrait) {
  .lineup {
    --width: min(28.5cqh, 46cqw);
    grid-template-columns: repeat(2, 46cqw);
    row-gap: 8px;
    background: linear-gradient(#5b3a26 0 0) center / 100% 8px no-repeat;
  }

  .member { gap: 0.3cqh }
}

/* A narrow screen has the ticks beside the call's number. */
@media (width < 44rem) {
  .progress { grid-template-columns: auto 1fr; align-items: center }
  .ticks { grid-template-columns: repeat(16, min(3vw, 1.1rem)) }
}
