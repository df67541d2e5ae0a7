@import "stet/look";

@palette { color: #c2571a; gray: warm }

:root {
  --radius: 12px;
  --font-heading: "Iowan Old Style", "Palatino Linotype", Palatino, Georgia, serif;
  --paper: light-dark(#fffdf8, #30251f);
  --snug: light-dark(#35794f, #86cf9c);
}

html, body { background: light-dark(#faf1e1, #1f1814) }

/* The room is as large as it can be while all of it shows. */
main {
  --spare-height: 8.5rem;
  max-width: clamp(58rem, (100dvh - var(--spare-height)) * 1000 / 620 + 21rem, 100rem);
  margin: 0 auto;
  padding: 1rem 1rem 3rem;
}
main:has(.docket) { --spare-height: 16rem }

.masthead { display: flex; flex-wrap: wrap; align-items: baseline; gap: 0 1.25rem; margin-bottom: 0.5rem }
.masthead h1 { font-size: 2.1rem }
.masthead p { color: var(--muted-foreground) }

.play { display: grid; grid-template-columns: minmax(0, 1fr) 18rem; gap: 1rem }

.house [role="tablist"] { gap: 0.25rem; margin: 0; padding: 0 0 0.5rem; border: 0; box-shadow: none }
.house [role="tab"] { margin: 0; padding: 0.35rem 0.9rem; border: 0; border-radius: 2rem; box-shadow: none }
.house [role="tab"][aria-selected="true"] { background: var(--foreground); color: var(--background) }
.house [role="tabpanel"] { margin: 0; padding: 0 }

.stage { position: relative; aspect-ratio: 1000 / 620; border-radius: 16px; box-shadow: 0 2px 14px #3b1e0a30 }
.stage canvas { position: absolute; width: 100%; height: 100%; border-radius: inherit }
#room { touch-action: none; user-select: none }
#room.can-draw { cursor: crosshair }
#room.can-grab { cursor: grab }
#room.is-holding { cursor: grabbing }

/* The handles stand on the strip of floor below the pots. Where that's too thin for a finger, they reach past it. */
.handles { position: absolute; inset: calc(100% * 558 / 620) 0 0; pointer-events: none; touch-action: none; user-select: none }
.handles span { position: absolute; width: 44px; height: max(100%, 44px); translate: -50%; pointer-events: auto; cursor: ew-resize }
.handles svg { box-sizing: content-box; display: block; width: 18px; height: 18px; margin: 4px auto 0; padding: 3px 6px; border: 2px solid; border-radius: 1rem; background: #fffaf0; color: #4a2f27 }
.handles.is-dragged { cursor: ew-resize }
.stage:has(.handles) { margin-bottom: max(0px, 36px - 6.2%) }

#bench { display: grid; gap: 0.5rem }
.docket { display: grid; gap: 0.35rem; padding: 0.6rem 1rem; border-radius: 16px; background: var(--paper); font-size: 0.9rem }
.docket header { display: flex; align-items: center; gap: 0.5rem }
.docket h2 { font-size: 1rem }
.docket button { flex: none; margin-left: auto }
.docket ul { display: flex; flex-wrap: wrap; gap: 0.25rem 1.5rem; margin: 0; padding: 0; list-style: none }
.docket li { display: flex; align-items: center; gap: 0.4rem; line-height: 1.25 }
.docket [role="img"] { display: flex; flex: none }
.docket .figure { flex: none; padding: 0.1rem 0.5rem; border-radius: 1rem; background: light-dark(#f7eddb, #4a3a30) }
.docket .is-met { color: var(--snug) }
.docket p { color: var(--muted-foreground); line-height: 1.25 }

.panel {
  display: flex;
  flex-direction: column;
  gap: 1.4rem;
  padding: 1.25rem;
  border-radius: 16px;
  background: var(--paper);
}
.panel section { display: grid; gap: 0.55rem }
.panel h2 { display: flex; justify-content: space-between; font-size: 1.1rem }
.panel .muted { font-size: 0.85rem }
.figure { font-family: var(--font-sans); font-variant-numeric: tabular-nums }

/* It has room for its longest sentence, so that the buttons below it stay put. */
.story { min-height: 3lh; scroll-margin-top: 1.5rem; font: italic 1.2rem / 1.3 var(--font-heading) }

.gauge { position: relative; height: 0.9rem; border-radius: 1rem; background: light-dark(#f0e2cb, #4a3a30) }
.gauge .level { height: 100%; border-radius: inherit; background: #f4a24c; transition: width 0.15s }
.gauge.is-enough .level { background: var(--snug) }
.gauge .mark { position: absolute; inset-block: -0.2rem; width: 2px; background: var(--foreground) }
.is-dimmed :is(.gauge, .figure) { opacity: 0.35 }

.dinners { display: flex; justify-content: space-between; color: light-dark(#d9c8ad, #5c4a3e) }
.dinners svg { width: 1.6rem; height: 1.6rem }
.dinners .is-eaten { color: var(--primary-text) }
.dinners .is-eaten svg { fill: #f4a24c80 }
.buttons { display: flex; gap: 0.5rem }
.buttons button { flex: 1; padding-inline: 0.5rem }

.pots { display: grid; grid-template: 1fr 1fr / 1fr 1fr; gap: 0.8rem; outline: none }
.pots div { display: grid; gap: 0.15rem; align-content: start }
.pots small { color: var(--muted-foreground); font-size: 0.75rem; line-height: 1.25; text-align: center }
.moves { display: grid; grid-template-columns: 1fr 1fr; gap: 0.25rem }
.moves button { height: auto; padding: 0.2rem 0.4rem; font-size: 0.75rem; line-height: 1.1; white-space: normal }
.settings { display: flex; gap: 1.5rem; margin-top: auto }

.frames { display: grid; gap: 1.25rem 2.5rem; margin-top: 1.25rem }
.gallery header { display: flex; flex-wrap: wrap; align-items: baseline; gap: 0 1rem }
.gallery h2 { font-size: 1.4rem }
.gallery header p, .gallery small { color: var(--muted-foreground) }
.gallery ul { display: grid; grid-template-columns: repeat(3, minmax(0, 1fr)); gap: 1rem; margin: 0.75rem 0 0; padding: 0; list-style: none }
.gallery li { border: 2px dashed light-dark(#e4d3b8, #4a3a30); border-radius: 6px }
.gallery button { display: grid; width: 100%; padding: 0.5rem; text-align: center }
.gallery canvas { width: 100%; height: auto; margin-bottom: 0.4rem; opacity: 0.45 }
.gallery .is-filled { border-color: transparent; background: var(--paper); box-shadow: 0 2px 8px #3b1e0a30; rotate: -1.2deg }
.gallery .is-filled:nth-child(even) { rotate: 1deg }
.gallery .is-filled canvas { background: linear-gradient(#e3eee4 84%, #e3cfb0 0); opacity: 1 }
.orders .link { padding: 0.25rem 0 0.6rem; font-size: 0.85rem }
.orders .is-chosen { outline: 3px solid var(--primary-text); outline-offset: -2px }

/* Side by side, each household has a row, with its three dishes and then its two orders. */
@media (width > 50rem) {
  .frames { grid-template-columns: 3fr 2fr; grid-template-rows: auto 1fr; row-gap: 0 }
  .gallery { display: grid; grid-row: span 2; grid-template-rows: subgrid }
  .gallery header { align-content: start }
  .gallery ul { grid-auto-rows: 1fr }
  .orders ul { grid-template-columns: repeat(2, minmax(0, 1fr)) }
}

@media (max-width: 50rem) {
  main { padding-inline: 0.5rem }
  .play { grid-template-columns: minmax(0, 1fr) }
  .house [role="tablist"] { flex-wrap: wrap; gap: 0 }
  .house [role="tab"] { padding-inline: 0.45rem; font-size: 0.75rem }
  .masthead h1 { font-size: 1.6rem }
  .panel { gap: 0.9rem; padding: 1rem }
  .story { min-height: 2lh; font-size: 1.1rem }
  .docket li { width: 100% }
  .docket .figure { min-width: 4.6em; margin-left: auto; text-align: center }
  .docket p { min-height: 2lh }
  .gallery ul { gap: 0.5rem }
}

/* A phone on its side only has the height for the room. */
@media (max-height: 28rem) {
  main { padding-top: 0.25rem }
  .masthead { position: absolute; width: 1px; height: 1px; overflow: hidden }
  .stage { max-width: calc((100dvh - 3.5rem) * 1000 / 620) }

  /* So an order's conditions go beside it, where the panel might have been. */
  main:has(.docket) .play { grid-template-columns: minmax(0, 1fr) }
  #bench:has(.docket) { grid-template-columns: minmax(0, calc((100dvh - 3.5rem) * 1000 / 620)) minmax(15rem, 1fr); align-items: start }

  /* The title takes a line of its own if there's a score to show too. */
  .docket { padding-inline: 0.75rem }
  .docket header:has(.badge) { flex-wrap: wrap; row-gap: 0.2rem }
  .docket header:has(.badge) h2 { width: 100% }
}
