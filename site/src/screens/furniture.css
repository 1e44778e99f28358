.blackboard {
  padding: clamp(0.8rem, 2.4vw, 1.75rem);
  border: 0.6rem solid #a9743f;
  border-radius: 0.5rem;
  color: var(--chalk);
  background:
    radial-gradient(60% 40% at 25% 30%, #ffffff10, transparent),
    radial-gradient(50% 35% at 80% 75%, #ffffff0c, transparent),
    var(--slate);
  box-shadow: 0 0 0 2px var(--ink), inset 0 0 0 2px var(--ink), 0 0.5rem 0 #0002;
}

.paper {
  --background: var(--paper);
  --card: var(--paper);
  --popover: var(--paper);
  padding: clamp(0.8rem, 2vw, 1.4rem) clamp(0.9rem, 2.6vw, 2rem);
  border-radius: 0.5rem;
  color: var(--ink);
  background: var(--paper);
  box-shadow: 0 0 0 2px var(--ink), 0 0.5rem 0 #0003;
}

/* Its height is steady, so the room above doesn't change size when the words do. */
.prompt { display: grid; grid-template-columns: 1fr auto; gap: 0.5rem 2rem; align-items: center; min-height: 5.5rem }
.prompt h2 { font-size: clamp(1.4rem, 3.2vw, 2.2rem) }

/* A narrow screen has the controls below the words. */
@media (width < 44rem) {
  .prompt { grid-template-columns: 1fr; min-height: 0 }
}

/* A short screen has thinner padding and a smaller heading. */
@media (height < 30rem) {
  .paper, .blackboard { padding-block: 0.4rem }
  .prompt { min-height: 0 }
  .prompt h2 { font-size: 1.3rem }
}
