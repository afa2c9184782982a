@import "stet/look";

@palette { color: #d2401f }

:root {
  --font-sans: ui-rounded, "Trebuchet MS", system-ui, sans-serif;
  --font-heading: Rockwell, Georgia, "DejaVu Serif", serif;
  --ink: #2b1d26;
  --paper: #fff4d8;
  --lamp: #ffd75e;
}

body { overflow: hidden; background: #0d0914 }
canvas { position: fixed; inset: 0; width: 100%; height: 100%; touch-action: none; cursor: crosshair }

/* What lies over the cave lets the pointer through, apart from its buttons. */
.whereabouts, .moves { position: fixed; pointer-events: none; user-select: none; color: var(--paper) }

.cave-number, hgroup .cave-number { display: block; margin: 0; color: inherit; font-size: .8rem; font-weight: bold; line-height: 1.1; letter-spacing: .04em; opacity: .8 }
hgroup { gap: 0 }

.whereabouts { top: .6rem; right: 7rem; left: 1.25rem; text-shadow: 0 2px 6px #000 }
.whereabouts h1 { margin: 0; font-size: clamp(1.2rem, 3vw, 1.9rem); color: inherit }
.whereabouts p { margin: 0; opacity: .85; font-variant-numeric: tabular-nums }

.whereabouts span { white-space: nowrap }

.moves { inset: auto .5rem 1rem; display: grid; justify-items: center; gap: .75rem }
.move-buttons { display: grid; grid-template-columns: repeat(3, minmax(0, 10rem)); gap: .5rem }

.move {
  position: relative; overflow: hidden; display: grid; gap: .15rem; height: auto; padding: .55rem .25rem;
  border: 2px solid #fff4d840; border-radius: .9rem; background: #1d1420e0; color: var(--paper);
  font-weight: bold; pointer-events: auto; touch-action: none;
}
.move:hover, .move:active { border-color: var(--lamp) }
.move span, .move small { position: relative; display: flex; align-items: center; justify-content: center; gap: .4em }
.move small, .move b { font-weight: normal; color: #d5c5c0 }
.move .roomy { color: #8fe0b8 }
.move kbd kbd { background: #fff2; border-color: #fff4; color: var(--paper) }
.breath { position: absolute; inset: 0 auto 0 0; background: #23649f }

.tip {
  padding: .5rem 1rem; border-radius: .9rem; background: #1d1420d0; text-align: center; font-size: 1.05rem;
  animation: rise .25s ease-out;
}
.tip.urgent { background: var(--lamp); color: var(--ink); font-weight: bold }

.title {
  position: fixed; top: 5vh; left: max(1.25rem, 11vw - 2rem); right: 1.25rem; max-width: 42rem;
  display: grid; justify-items: start; gap: min(1rem, 2vh); color: var(--paper);
}
.title h1 { margin: 0; font-size: clamp(1.8rem, min(10vw, 6.5vh), 3.3rem); line-height: 1.05; color: var(--lamp); text-shadow: 0 3px 0 var(--ink) }
.title p { margin: 0; max-width: 34rem; font-size: clamp(.95rem, 2.2vh, 1.15rem); text-shadow: 0 1px 4px var(--ink) }
.title .primary { width: 11.8em; height: auto; padding: .6em 0; border-radius: 2rem; font-size: 1.15rem; font-weight: bold; visibility: hidden }
.title .primary.shown { visibility: visible }

/* No button moves as the cave changes, since a press on one is what finishes a typed number. */
.choices { display: flex; flex-wrap: wrap; align-items: center; gap: min(.6rem, 1.5vh) 1rem }
.chooser, .chooser label { display: flex; align-items: center; gap: .4rem; margin: 0; color: inherit; font-weight: bold }
.chooser button { padding-inline: .55rem; border: 2px solid #fff4d840; border-radius: 2rem; background: #1d1420e0; color: var(--paper) }
.chooser button:hover { border-color: var(--lamp) }
.chooser input { width: 3.2rem; background: var(--paper); color: var(--ink); text-align: center; font-size: 1rem }
.title .chosen { order: 1; flex-basis: 100%; font-weight: bold }
.chosen b { padding: .1em .7em; border-radius: 1rem; background: #d2401f; font-size: .85em; text-shadow: none }

.record { display: flex; flex-wrap: wrap; align-items: center; gap: .35rem .75rem }
.title .progress { font-size: .85rem; text-shadow: none }
.logbook { display: flex; flex-wrap: wrap; gap: .35rem; margin: 0; padding: 0; list-style: none; font-size: .85rem }
.logbook li, .progress { margin: 0; padding: .15em .8em; border-radius: 1rem; background: #1d1420b0 }
.logbook .done { background: var(--lamp); color: var(--ink) }

.sound { position: fixed; right: 1rem; bottom: 1rem; width: 2.5rem; height: 2.5rem; padding: 0; border: 0; border-radius: 50%; background: #1d1420e0; color: var(--paper) }

.toasts { --toasts-inset: 5.5rem auto auto 1.25rem }
main:has(.title) .toasts { --toasts-inset: auto auto 4.5rem 1.25rem }

.arrival {
  position: fixed; inset: auto .5rem 1rem; max-width: 46rem; margin: auto; padding: min(1.1rem, 2vh) 1.25rem;
  display: grid; gap: min(.6rem, 1vh); border-radius: 1rem; background: var(--paper); color: var(--ink); text-align: center;
  box-shadow: 0 8px 30px #0008; visibility: hidden;
}
.arrival.shown { visibility: visible; animation: rise .4s ease-out }
.arrival h1 { margin: 0; font-size: clamp(1rem, 3vh, 1.5rem) }
.arrival p { margin: 0 }
.arrival q { font-style: italic }
.arrival .owner { white-space: nowrap }
.arrival .row { justify-content: center }

.thumbnail {
  position: fixed; top: 1rem; right: 1rem; display: grid; justify-items: center; gap: 0; height: auto; padding: .3rem .5rem;
  border: 0; border-radius: .3rem; background: var(--paper); color: var(--ink); rotate: 1.5deg; box-shadow: 0 4px 14px #0009;
}
.thumbnail:hover { rotate: 0deg }
.thumbnail .plan { width: clamp(4.5rem, 16vw, 14rem); height: clamp(2.2rem, 7vw, 6rem) }
.thumbnail kbd kbd { color: var(--ink) }
.thumbnail kbd { opacity: 1 }
.thumbnail span { display: flex; align-items: center; gap: .4em }

.papers { width: min(62rem, 100vw - 1rem); max-width: none; max-height: calc(100dvh - 1rem); background: var(--paper); color: var(--ink); animation: rise .3s ease-out }
.papers h2 { font-size: 1.5rem }
.papers footer { position: sticky; bottom: 0; margin-top: .75rem; background: var(--paper); box-shadow: 0 .6rem 0 1.1rem var(--paper) }
.sheet { display: grid; gap: .5rem; margin: 0; min-width: 0 }
.sheet figcaption { margin: 0; color: inherit; font-size: inherit }
.sheet ol { margin: 0; padding: 0; columns: 18rem; list-style: decimal inside; font-size: .85rem }
.sheet li { margin: 0 }
.sheet li b { color: #c02616 }
.finds { font-style: italic }

.paper {
  border: 2px solid var(--ink);
  background: linear-gradient(#2b7bd61c 1px, #0000 0) 0 0 / 16px 16px, linear-gradient(90deg, #2b7bd61c 1px, #0000 0) 0 0 / 16px 16px, #fffaec;
}
.paper .plan { display: block; width: 100%; height: max(40vh, 14rem) }

/* Lines stay as thin however far the sheet is zoomed in. */
.plan { --line: calc(1px / var(--zoom, 1)); stroke-width: var(--line) }
.plan * { vector-effect: non-scaling-stroke; stroke-linejoin: round }
.plan text { fill: var(--ink); text-anchor: middle; dominant-baseline: central; text-rendering: geometricPrecision }
.plan .walls { stroke: var(--ink); stroke-width: calc(3 * var(--line)) }
.plan .air { fill: #e6c68c }
.plan .house { fill: #f0b9a8; stroke: var(--ink); stroke-width: calc(1.5 * var(--line)) }
.plan .station { fill: #fffaec; stroke: var(--ink) }
.plan .scale { fill: none; stroke: var(--ink); stroke-width: calc(2 * var(--line)) }
.plan .route { fill: none; stroke: #1f5fb0; stroke-width: calc(2 * var(--line)); stroke-dasharray: calc(5 * var(--line)) calc(3 * var(--line)) }
.plan .start { fill: #1f5fb0; font-weight: bold }
.plan .leader { stroke: var(--ink) }
.plan .her { fill: #e5482d; stroke: var(--ink) }
.squeeze polyline { stroke: #c02616; stroke-width: calc(2 * var(--line)) }
.squeeze text { fill: #c02616; font-weight: bold; stroke: #fffaec; stroke-width: calc(3 * var(--line)); paint-order: stroke }

@keyframes rise { from { opacity: 0; translate: 0 .6rem } }

@media (pointer: coarse), (max-width: 40rem) {
  .move kbd, .thumbnail kbd { display: none }
}

@media (max-width: 40rem) {
  .title { top: 3vh; gap: min(.7rem, 1.4vh) }
  .title h1 { font-size: min(7.2vw, 6.5vh) }
  main:has(.moves, .arrival) .sound { top: 5.75rem }
  .move { font-size: .8rem }
  .tip { font-size: .95rem }
}
