.classroom { display: contents }

.floor {
  padding: clamp(0.7rem, 2.6vh, 1.6rem) 0.7rem clamp(1rem, 3.4vh, 2rem);
  border-top: 2px solid var(--ink);
  background: var(--floorboards);
}

.notes { max-width: 60rem; margin-inline: auto }

/* The welcome screen and an introduction give up space, so that their buttons need no scrolling.
   What's in the room then sizes itself to what's left. */

/* On a portrait screen that isn't short, the room makes way for the letter and "Meet the class". */
@media (orientation: portrait) and (height >= 30rem) {
  .at-welcome :global(.room) { min-height: 12.5rem }
}

/* An introduction has to show the name, the face and the button together, on any screen. */
.at-introduction :global(.room) { min-height: 10rem }

/* A short screen has a thinner floor. */
@media (height < 30rem) {
  .at-introduction .floor { padding-block: 0.35rem 0.5rem }
}

/* A short screen that's on its side keeps the button beside the advice, even if it's narrow. */
@media (height < 30rem) and (orientation: landscape) {
  .at-introduction :global(.prompt) { grid-template-columns: 1fr auto }
}

/* A short screen has no tip. Nor has a narrow one below 40rem, where the tip takes several lines. */
@media (height < 30rem), (width < 44rem) and (height < 40rem) {
  .at-introduction :global(.tip) { display: none }
}
