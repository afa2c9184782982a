@import "stet/look";

@palette { color: #d2401f }

:root {
  --font-sans: ui-rounded, "Trebuchet MS", system-ui, sans-serif;
  --font-heading: Rockwell, Georgia, "DejaVu Serif", serif;
  --ink: #2b1d26;
  --paper: #fff4d8;
  --lamp: #ffd75e;
}

body { overflow: hidden; background: #0d0914 }
canvas { position: fixed; inset: 0; width: 100%; height: 100%; touch-action: none; cursor: crosshair }

/* What lies over the cave lets the pointer through, apart from its buttons. */
.whereabouts, .moves { position: fixed; pointer-events: none; user-select: none; color: var(--paper) }

.whereabouts { top: 1rem; left: 1.25rem; text-shadow: 0 2px 6px #000 }
.whereabouts h1 { margin: 0; font-size: clamp(1.2rem, 3vw, 1.9rem); color: inherit }
.whereabouts p { margin: 0; opacity: .85; font-variant-numeric: tabular-nums }

.moves { inset: auto .5rem 1rem; display: grid; justify-items: center; gap: .75rem }
.move-buttons { display: grid; grid-template-columns: repeat(3, minmax(0, 10rem)); gap: .5rem }

.move {
  position: relative; overflow: hidden; display: grid; gap: .15rem; height: auto; padding: .55rem .25rem;
  border: 2px solid #fff4d840; border-radius: .9rem; background: #1d1420e0; color: var(--paper);
  font-weight: bold; pointer-events: auto; touch-action: none;
}
.move:hover, .move:active { border-color: var(--lamp) }
.move span, .move small { position: relative; display: flex; align-items: center; justify-content: center; gap: .4em }
.move small, .move b { font-weight: normal; color: #d5c5c0 }
.move .roomy { color: #8fe0b8 }
.move kbd kbd { background: #fff2; border-color: #fff4; color: var(--paper) }
.breath { position: absolute; inset: 0 auto 0 0; background: #23649f }

.tip {
  padding: .5rem 1rem; border-radius: .9rem; background: #1d1420d0; text-align: center; font-size: 1.05rem;
  animation: rise .25s ease-out;
}
.tip.urgent { background: var(--lamp); color: var(--ink); font-weight: bold }

.title {
  position: fixed; top: 5vh; left: max(1.25rem, 11vw - 2rem); right: 1.25rem; max-width: 42rem;
  display: grid; justify-items: start; gap: min(1rem, 2vh); color: var(--paper);
}
.title h1 { margin: 0; font-size: clamp(1.8rem, min(10vw, 6.5vh), 3.3rem); line-height: 1.05; color: var(--lamp); text-shadow: 0 3px 0 var(--ink) }
.title p { margin: 0; max-width: 34rem; font-size: clamp(.95rem, 2.2vh, 1.15rem); text-shadow: 0 1px 4px var(--ink) }
.title button { height: auto; padding: .6em 1.4em; border-radius: 2rem; font-size: 1.15rem; font-weight: bold }

@keyframes rise { from { opacity: 0; translate: 0 .6rem } }

@media (pointer: coarse), (max-width: 40rem) {
  .move kbd { display: none }
}
