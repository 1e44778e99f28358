.floor {
  padding: clamp(0.7rem, 2.6vh, 1.6rem) 0.7rem clamp(1rem, 3.4vh, 2rem);
  border-top: 2px solid var(--ink);
  background: var(--floorboards);
}

.notes { max-width: 60rem; margin-inline: auto }

@media (height < 30rem) {
  .slim { padding-block: 0.35rem 0.5rem }
}
