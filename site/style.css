@import "stet/look";

@palette { color: #b5402f; gray: warm }

/* These kinds of screen recur in the style sheets. A media query can't use a variable, so each one
   repeats its threshold, under a comment that names the kind.

   short      height < 30rem (480px)   a phone on its side, or the smallest upright ones
   narrow     width < 44rem (704px)    an upright phone, or a small one on its side
   compact    width < 58rem (928px)    a phone or a tablet, too narrow for the report's two columns
   portrait   orientation: portrait    any screen that's at least as tall as it's wide */

:root {
  --font-size: 16px;
  --font-heading: "Iowan Old Style", "Palatino Linotype", Palatino, Georgia, "Liberation Serif", serif;
  --ink: #2c1c22;
  --paper: #fff8e7;
  --slate: #27443e;
  --chalk: #f6f3e6;
  --gold: #f7d774;
  --right: #2c7a4b;
  --wrong: #b5402f;
  --floorboards: repeating-linear-gradient(#a9743f 0 2.4rem, #8c5c30 2.4rem 2.52rem, #b17c46 2.52rem 4.9rem, #8c5c30 4.9rem 5.02rem);
}

h1, h2, h3, p { margin: 0 }
h1, h2, h3 { color: inherit; font-family: var(--font-heading); font-weight: bold; letter-spacing: 0 }
h2 { font-size: 1.5rem }

button.primary, button.raised {
  min-height: 2.9rem;
  padding-inline: clamp(0.6rem, 2vw, 1.5rem);
  border: 2px solid var(--ink);
  font-size: clamp(0.95rem, 2.5vw, 1.05rem);
  font-weight: bold;
  box-shadow: 0 3px 0 var(--ink);
}

button.raised { background-color: var(--paper) }

.drawing { color: var(--ink) }
.figure { display: block; width: 100%; overflow: visible }

@keyframes sway { from { rotate: -1.5deg } to { rotate: 1.5deg } }

@media (prefers-reduced-motion: reduce) {
  * { animation: none !important; transition: none !important }
}
