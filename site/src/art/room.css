.room {
  position: relative;
  flex: 1;
  min-height: 16rem;
  overflow: clip;
  background: linear-gradient(#8fb5a9, #b7d3c5 12%);
}

.wall, .haze, .scene { position: absolute; inset: 0; width: 100%; height: 100% }

/* Whatever is in the scene sizes itself in cqw and cqh. */
.scene { container-type: size }

.haze { background: linear-gradient(#6e4bb8a0, #e9c4f055); opacity: 0; transition: opacity 1.5s }
.enchanted .haze { opacity: 0.4 }
.floating .haze { opacity: 1 }

.spark { position: absolute; width: 1.1rem; fill: #fff3b8 }
.enchanted .spark { animation: twinkle 3.4s ease-in-out infinite }

.prop {
  position: absolute;
  bottom: 0;
  width: clamp(2.6rem, 6.5vw, 6rem);
  stroke: var(--ink);
  stroke-width: 3;
  stroke-linecap: round;
  stroke-linejoin: round;
  transition: bottom 0.5s ease-in, rotate 0.5s;
}

.prop-books { left: 1%; --lift: 14%; --tilt: -24deg }
.prop-apple { left: 6%; --lift: 82%; --tilt: 160deg }
.prop-ink { right: 6.5%; --lift: 8%; --tilt: 38deg }
.prop-globe { right: 1%; --lift: 70%; --tilt: -150deg }

.floating .prop {
  bottom: var(--lift);
  rotate: var(--tilt);
  transition: bottom 2.6s ease-out, rotate 3s;
  animation: drift 3s ease-in-out infinite alternate;
}

@keyframes twinkle { 0%, 100% { scale: 0; translate: 0 1.5rem } 50% { scale: 1 } 99% { translate: 0 -1.5rem } }
@keyframes drift { to { translate: 0 -0.7rem } }

/* A portrait screen needs the height for a lineup's two rows. */
@media (orientation: portrait) {
  .room { min-height: 24rem }
}

/* A short screen hasn't that height to give, whichever way up it is. */
@media (height < 30rem) {
  .room { min-height: 12rem }
}
