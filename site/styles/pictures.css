/* The swatches. */
.swatch { display: block; width: 100%; height: auto; max-height: 22rem }
.swatch .arrows { fill: var(--mark) }
.swatch .veil { fill: #fffdf8; opacity: 0; transition: opacity 0.2s }
.lit .veil { opacity: 0.55 }

/* The pictures of the loom. */
.loom-picture { display: block; width: 100%; max-height: 20rem; fill: none; stroke-linecap: round }

.loom-picture text {
  fill: var(--muted-foreground);
  font-size: 11px;
  text-anchor: middle;
  dominant-baseline: central;
}

.loom-picture text.long { font-size: 9px }
.loom-picture text.reached { fill: var(--mark); font-size: 14px; font-weight: 800 }
.loom-picture text.on-wood { fill: #24160a; font-weight: 700 }
.wood { fill: var(--wood); stroke: var(--wood-edge) }
.reed { stroke: var(--wood-edge); stroke-width: 2 }
.strand .edge { stroke-width: 4.6 }
.strand .yarn { stroke-width: 3 }
.strand .glow { stroke: #ffd84d; stroke-width: 13; opacity: 0.55 }
.eye { stroke: var(--foreground); stroke-width: 2 }
.eye.broken { stroke: var(--mark); stroke-width: 2.5 }
.cord { stroke: var(--muted-foreground); stroke-width: 1.5 }
.knot { fill: var(--foreground) }
.marked > .wood { fill: #ffd84d }
.marked > .cord { stroke: var(--mark); stroke-width: 2.2 }
.marked > .knot { fill: var(--mark) }
.marked > .way { fill: var(--mark) }
.slack { translate: 0 4px; rotate: 1.5deg; transform-box: fill-box; transform-origin: center }
.faint > .cord, .faint > .knot { opacity: 0.25 }

.steps {
  display: flex;
  flex-wrap: wrap;
  justify-content: center;
  gap: 0.375rem 0.25rem;
  padding: 0.75rem 0.25rem;
}

.step { display: grid; justify-items: center }
.step > div { white-space: nowrap }
.steps:has(b + b) { column-gap: 1.25rem }

.steps b {
  display: inline-block;
  width: 1.75rem;
  padding-block: 0.625rem;
  border: 1px solid var(--wood-edge);
  border-radius: 6px;
  background: var(--wood);
  color: #24160a;
  text-align: center;
}

.steps b + b { margin-inline-start: 0.2rem }
.steps b:has(+ b) { margin-inline-end: 0.2rem }
.steps .marked b { background: #ffd84d; outline: 2px solid var(--mark) }
.steps small { color: var(--muted-foreground); font-size: 0.7rem }
