@import "stet/look";

@palette { color: #b3242f; gray: warm }

/* The page is the color of unbleached cotton, so that the dyed threads stand out. */
:root {
  --font-heading: "Iowan Old Style", "Palatino Linotype", Palatino, Georgia, "Liberation Serif", serif;
  --font-size: 16px;
  --radius: 10px;
  --cotton: light-dark(#f8f2e6, #1c1816);
  --paper: light-dark(#fffdf8, #282320);
  --line: light-dark(#e2d6c0, #433a34);
  --wood: light-dark(#c9a06a, #8d6b41);
  --wood-edge: light-dark(#8f6a3a, #5c4426);
  --secondary: light-dark(#f2e9d6, #342c28);
  --accent: light-dark(#eee3cc, #403731);
  --mark: light-dark(#b3242f, #ff8f86);
}

html, body { background: var(--cotton) }
h2, h3 { font-family: var(--font-heading) }

.page { max-width: 1160px; margin-inline: auto; padding: 1rem clamp(0.75rem, 3vw, 2rem) 3rem }

.masthead { display: flex; flex-wrap: wrap; align-items: center; gap: 0.5rem 1.5rem; margin-bottom: 1rem }
.masthead hgroup { flex: 1 1 20rem }
.masthead h1 { font-size: clamp(1.5rem, 4vw, 2rem); letter-spacing: -0.01em }

/* A plain button is nearly the color of the page, so it needs an edge. */
button:not(.primary, .ghost, .link, .plain, [role="tab"], [aria-pressed], [class*="handle"]) { border: 1px solid var(--line) }

hgroup p { margin: 0; color: var(--muted-foreground) }

.cloth > header { display: flex; flex-wrap: wrap; align-items: end; gap: 0.5rem 1rem; margin-bottom: 0.25rem }
.cloth hgroup { display: flex; flex: 1 1 18rem; flex-wrap: wrap; align-items: baseline; gap: 0 0.75rem }
.cloth h2 { font-size: 1.15rem }
.cloth hgroup p { font-size: 0.875rem }
.on-loom { margin-inline: auto }
.on-loom > svg { display: block; width: 100% }
.bare-warp { mask-image: linear-gradient(transparent, black 85%) }
#cloth { border-radius: 0 0 4px 4px; box-shadow: 0 10px 18px -10px rgb(40 20 0 / 0.6) }

.stage { display: grid; grid-template-columns: minmax(0, 1fr); gap: 1rem; margin-top: 1.25rem }
.question h2 { font-size: 1.6rem; outline: none; scroll-margin-block: 5rem 40vh }

/* The large buttons that answer a question. */
.choices { display: grid; gap: 0.875rem }
.choice {
  display: grid;
  align-content: start;
  justify-content: stretch;
  gap: 0.25rem;
  padding: 0.5rem;
  border: 1px solid var(--line);
  border-radius: var(--radius);
  background: var(--paper);
  text-align: start;
  white-space: normal;
  cursor: pointer;
  transition: border-color 0.15s, box-shadow 0.15s;
}
.choice:hover { border-color: var(--mark); box-shadow: 0 4px 14px -6px rgb(60 20 0 / 0.45) }
.choice > span { display: grid; align-content: center; gap: 0.125rem; padding: 0 0.5rem 0.375rem }
.choice small { color: var(--muted-foreground); font-size: 0.875rem; line-height: 1.35 }

.answers { grid-template-columns: repeat(auto-fit, minmax(min(100%, 20rem), 1fr)) }
.answers .choice { grid-template-columns: minmax(0, 15rem) minmax(8rem, 1fr) }
.answers strong { font-family: var(--font-heading); font-size: 1.25rem; line-height: 1.2 }

.swatch { display: block; width: 100%; height: auto; max-height: 22rem }
.swatch .arrows { fill: var(--mark) }
.swatch .veil { fill: #fffdf8; opacity: 0; transition: opacity 0.2s }
.lit .veil { opacity: 0.55 }

/* Pointing at the flaw. */
#cloth { cursor: crosshair }
.marker { fill: none; stroke: white; stroke-width: 1.5; filter: drop-shadow(0 0 1.5px black) drop-shadow(0 0 1px black) }
.marker > * { vector-effect: non-scaling-stroke }
.marker circle { stroke-width: 2.5 }
.pointer { display: grid; gap: 0.375rem }
.slider { display: grid; grid-template-columns: 6rem auto minmax(0, 1fr) auto; align-items: center; gap: 0.375rem }
.slider span { font-size: 0.875rem; white-space: nowrap }
.whereabouts { min-height: 2.8em; margin: 0; color: var(--muted-foreground); font-size: 0.875rem; line-height: 1.4 }

/* The swatches, beside the patch that they're compared with. */
.comparison { display: grid; grid-template-columns: 17rem minmax(0, 1fr); align-items: start; gap: 1.5rem }
.comparison aside { position: sticky; top: 0.75rem; display: grid; gap: 0.625rem }
.loupe { display: grid; gap: 0.625rem }
figure { margin: 0 }
figcaption { font-family: var(--font-heading); font-weight: 700; text-align: center }
.viewing { display: grid; justify-items: start; gap: 0.625rem; font-size: 0.875rem }
.swatches { grid-template-columns: repeat(auto-fill, minmax(min(45%, 13rem), 1fr)) }
.swatches.far { grid-template-columns: repeat(auto-fill, minmax(min(100%, 17rem), 1fr)) }
.swatches .badge { justify-self: start; margin-bottom: 0.125rem; background: var(--secondary); font-size: 0.75rem }
.reference .arrows { fill: var(--muted-foreground) }
.cause { font-size: 0.875rem; font-weight: 400; line-height: 1.3 }
.cause + .cause { margin-top: 0.125rem; padding-top: 0.25rem; border-top: 1px dashed var(--line) }

/* The pictures of the loom. */
.loom-picture { display: block; width: 100%; max-height: 20rem; fill: none; stroke-linecap: round }
.loom-picture text { fill: var(--muted-foreground); font-size: 11px; text-anchor: middle; dominant-baseline: central }
.loom-picture text.long { font-size: 9px }
.loom-picture text.reached { fill: var(--mark); font-size: 14px; font-weight: 800 }
.loom-picture text.on-wood { fill: #24160a; font-weight: 700 }
.wood { fill: var(--wood); stroke: var(--wood-edge) }
.reed { stroke: var(--wood-edge); stroke-width: 2 }
.strand .edge { stroke-width: 4.6 }
.strand .yarn { stroke-width: 3 }
.strand .glow { stroke: #ffd84d; stroke-width: 13; opacity: 0.55 }
.eye { stroke: var(--foreground); stroke-width: 2 }
.eye.broken { stroke: var(--mark); stroke-width: 2.5 }
.cord { stroke: var(--muted-foreground); stroke-width: 1.5 }
.knot { fill: var(--foreground) }
.marked > .wood { fill: #ffd84d }
.marked > .cord { stroke: var(--mark); stroke-width: 2.2 }
.marked > .knot { fill: var(--mark) }
.slack { translate: 0 4px; rotate: 1.5deg; transform-box: fill-box; transform-origin: center }
.faint > .cord, .faint > .knot { opacity: 0.25 }

.steps { display: flex; flex-wrap: wrap; justify-content: center; gap: 0.375rem 0.25rem; padding: 0.75rem 0.25rem }
.steps span { display: grid; justify-items: center }
.steps b { width: 1.75rem; padding-block: 0.625rem; border: 1px solid var(--wood-edge); border-radius: 6px; background: var(--wood); color: #24160a; text-align: center }
.steps .marked b { background: #ffd84d; outline: 2px solid var(--mark) }
.steps small { color: var(--muted-foreground); font-size: 0.7rem }

/* Checking on the loom. */
.lead { margin: 0 0 -0.75rem; color: var(--mark); font-size: 0.9rem; font-weight: 600 }
.sights { grid-template-columns: repeat(auto-fill, minmax(min(100%, 19rem), 1fr)) }
.rejected .swatch { opacity: 0.45 }

/* The fix. */
.mending { display: grid; grid-template-columns: minmax(0, 1.35fr) repeat(2, minmax(0, 1fr)); align-items: start; gap: 1rem }
.mending > .stack { gap: 1rem; padding-inline-end: 1rem }
.instructions { display: grid; gap: 0.625rem; margin: 0; padding-inline-start: 1.5rem }
.instructions li:first-child { font-weight: 700 }
.instructions li::marker { color: var(--mark); font-weight: 700 }
.each-thread { margin: 0; padding: 0; font-size: 0.875rem; list-style: none }
.each-thread li + li { margin-top: 0.375rem }
.restored { display: flex; gap: 0.5rem; margin: 0; color: var(--success); font-size: 0.9rem }
.restored svg { flex: none; margin-top: 0.2em }
.scene { display: grid; gap: 0.5rem; padding: 0.75rem; border: 1px solid var(--line); border-radius: var(--radius); background: var(--paper) }
.scene.after .arrows { fill: var(--success) }

/* The steps of the search. */
.trail { display: flex; align-items: center; justify-content: space-between; gap: 0.5rem; min-height: 2rem; margin-bottom: -0.25rem; font-size: 0.875rem }
.trail ol { display: flex; flex-wrap: wrap; gap: 0.25rem 1.25rem; margin: 0; padding: 0; list-style: none; counter-reset: step }
.trail li { display: flex; align-items: center; gap: 0.4rem; margin: 0; color: var(--muted-foreground); counter-increment: step }
.trail li::before { content: counter(step); width: 1.4rem; margin: 0; border-radius: 50%; background: var(--secondary); font-size: 0.75rem; line-height: 1.4rem; text-align: center }
.trail [aria-current] { color: var(--foreground); font-weight: 700 }
.trail [aria-current]::before { background: var(--primary); color: var(--primary-foreground) }
.trail .link { margin: 0; padding: 0; font-size: inherit }

/* Practice. */
.practice-loom { align-content: start; border: 2px dashed var(--wood); background: none }
.mending .alert { order: 1; flex-basis: 100% }
.solved { display: grid; justify-items: center; gap: 0.75rem; padding-block: 1.5rem; text-align: center }
.solved > svg { width: 3rem; height: 3rem; color: var(--success) }

@media (prefers-reduced-motion: no-preference) {
  #cloth .weave { animation: weave-in 0.7s steps(28) }
}

@keyframes weave-in {
  from { clip-path: inset(100% 0 0 0) }
  to { clip-path: inset(0) }
}

/* The patterns to choose from. */
.screen-header { display: flex; flex-wrap: wrap; align-items: end; justify-content: space-between; gap: 0.75rem; margin-block: 1.5rem 1rem }
.gallery { display: grid; grid-template-columns: repeat(auto-fill, minmax(min(100%, 15.5rem), 1fr)); gap: 1rem; margin: 0; padding: 0; list-style: none }
.gallery li { grid-template-rows: 1fr auto auto; margin: 0 }
.gallery li[aria-current] { border-color: var(--success) }
.gallery .swatch { aspect-ratio: 468 / 298 }
.gallery hgroup, .gallery .row { padding-inline: 0.375rem }
.gallery h3 { font-size: 1.25rem; overflow-wrap: anywhere }
.gallery hgroup p { font-size: 0.875rem }
.gallery .row > :first-child { margin-inline-end: auto }

/* The pattern's form. */
.editor { display: grid; grid-template-columns: minmax(0, 1fr) minmax(0, 1fr); align-items: start; gap: 2rem; max-width: none }
.editor > .stack { gap: 1.25rem }
.editor aside { position: sticky; top: 0.75rem }
.editor :is(input:not([type="checkbox"]), textarea, select) { background-color: var(--paper) }
.editor textarea { min-height: 0; max-height: 12rem; font-variant-numeric: tabular-nums; word-spacing: 0.2em }
.preview { display: grid; gap: 0.375rem }
.preview figcaption { color: var(--muted-foreground); font: inherit; font-size: 0.875rem }
.band { width: 96%; height: 1.25rem; margin-inline: auto; border-radius: 4px; shape-rendering: crispEdges }
.loom-fields { display: grid; grid-template-columns: 1fr 1fr 2fr; gap: 0.75rem }
.loom-fields label { display: flex; flex-direction: column; align-items: stretch }
.yarn-picker { display: flex; align-items: center; gap: 0.5rem }
.yarn-picker i { flex: none; width: 1.5rem; height: 1.5rem; border: 1px solid var(--line); border-radius: 50% }
.yarn-picker select { flex: 1; min-width: 0 }
.editor fieldset { display: grid; gap: 0.5rem; min-width: 0 }
.editor .tie-up { gap: 0.25rem }
.tie-up div { display: flex; align-items: center; gap: 0.25rem }
.tie-up span { flex: none; width: 4.25rem; color: var(--muted-foreground); font-size: 0.875rem }
.tie-up :is(input, b) { flex: 0 1 1.75rem; width: auto; min-width: 0; height: 1.75rem; margin: 0; text-align: center }
.stripe-row { display: grid; flex: 1; grid-template-columns: minmax(0, 1fr) 4.25rem auto auto; align-items: center; gap: 0.5rem }
.stripe-row input { width: 100%; text-align: end }

.glossary { margin-top: 2.5rem; padding-top: 0.75rem; border-top: 1px solid var(--line); font-size: 0.9rem }
.glossary dl { display: grid; grid-template-columns: repeat(auto-fill, minmax(min(100%, 18rem), 1fr)); gap: 0.75rem 1.5rem }
.glossary dl > div { display: block }
.glossary dt { color: inherit; font-weight: 700 }
.glossary dd { margin: 0; color: var(--muted-foreground) }

/* On a narrow screen, everything is in one column, and the loupe stays above the swatches. */
@media (max-width: 52rem) {
  .masthead hgroup p { font-size: 0.875rem }
  .question h2 { font-size: 1.35rem }
  .trail ol { gap: 0.25rem 0.625rem }
  .trail [aria-current] ~ li { gap: 0; font-size: 0 }
  .answers .choice { grid-template-columns: minmax(0, 1fr) minmax(0, 1fr) }
  .comparison { display: block }
  .comparison aside { display: contents }
  .loupe { position: sticky; top: 0; z-index: 1; grid-template-columns: min(42%, 11rem) minmax(0, 1fr); align-items: center; padding-block: 0.25rem; border-bottom: 1px solid var(--line); background: var(--cotton) }
  .loupe figcaption, .whereabouts { font-size: 0.75rem; line-height: 1.25 }
  .pointer, .slider { row-gap: 0.125rem }
  .slider { grid-template-columns: auto minmax(0, 1fr) auto }
  .slider span { grid-column: 1 / -1; font-size: 0.8rem; line-height: 1.1 }
  .viewing { display: flex; flex-wrap: wrap; align-items: center; justify-content: space-between; margin-block: 0.75rem }
  .swatches { gap: 0.5rem }
  .swatches .choice { padding: 0.25rem }
  .mending { grid-template-columns: repeat(auto-fit, minmax(min(100%, 16rem), 1fr)) }
  .mending > .stack { grid-column: 1 / -1; padding: 0 }
  .editor { grid-template-columns: minmax(0, 1fr) }
}
