.class { display: flex; justify-content: center; align-items: start; padding-inline: 2cqw }
.reader { flex: 0 1 44cqh; min-width: 0; rotate: 180deg; animation: levitate 3s ease-in-out backwards }
.reader:nth-child(even) { rotate: -180deg }

.spell {
  position: absolute;
  inset: auto 0 8cqh;
  color: var(--paper);
  font: italic bold min(14cqh, 10cqw) / 1 var(--font-heading);
  text-align: center;
  text-shadow: 0 0.05em 0 #4b3287, 0 0 0.5em #4b3287;
  animation: incant 3.6s ease-in-out;
}

@keyframes levitate {
  0% { translate: 0 calc(100cqh - 100% - var(--sag, 0px)); rotate: 0deg }
  25% { rotate: 0deg }
  80%, 100% { translate: 0 0 }
  90% { translate: 0 3cqh }
}

@keyframes incant {
  0% { translate: 0 -66cqh; scale: 0.3; opacity: 0 }
  12%, 30% { translate: 0 -66cqh; scale: 1; opacity: 1 }
}

/* A portrait screen has no space for one row, so every other pupil hangs lower. */
@media (orientation: portrait) {
  .class { padding-inline: 8cqw }
  .reader { margin-inline: -6cqw }
  .reader:nth-child(even) { --sag: 34cqh; margin-top: var(--sag) }
}
