/* The cloth on the loom. */
.cloth > header {
  display: flex;
  flex-wrap: wrap;
  align-items: end;
  gap: 0.5rem 1rem;
  margin-bottom: 0.25rem;
}

.cloth hgroup {
  display: flex;
  flex: 1 1 18rem;
  flex-wrap: wrap;
  align-items: baseline;
  gap: 0 0.75rem;
}

.cloth h2 { font-size: 1.15rem }
.cloth hgroup p { font-size: 0.875rem }
.on-loom { margin-inline: auto }
.on-loom > svg { display: block; width: 100% }
.bare-warp { mask-image: linear-gradient(transparent, black 85%) }
#cloth { border-radius: 0 0 4px 4px; box-shadow: 0 10px 18px -10px rgb(40 20 0 / 0.6) }

.stage { display: grid; grid-template-columns: minmax(0, 1fr); gap: 1rem; margin-top: 1.25rem }
.question h2 { font-size: 1.6rem; outline: none; scroll-margin-block: 5rem 40vh }

/* The large buttons that answer a question. */
.choices { display: grid; gap: 0.875rem }
.choice {
  display: grid;
  align-content: start;
  justify-content: stretch;
  gap: 0.25rem;
  padding: 0.5rem;
  border: 1px solid var(--line);
  border-radius: var(--radius);
  background: var(--paper);
  text-align: start;
  white-space: normal;
  cursor: pointer;
  transition: border-color 0.15s, box-shadow 0.15s;
}
.choice:hover { border-color: var(--mark); box-shadow: 0 4px 14px -6px rgb(60 20 0 / 0.45) }
.choice > span { display: grid; align-content: center; gap: 0.125rem; padding: 0 0.5rem 0.375rem }
.choice small { color: var(--muted-foreground); font-size: 0.875rem; line-height: 1.35 }

.answers { grid-template-columns: repeat(auto-fit, minmax(min(100%, 20rem), 1fr)) }
.answers .choice { grid-template-columns: minmax(0, 15rem) minmax(8rem, 1fr) }
.answers strong { font-family: var(--font-heading); font-size: 1.25rem; line-height: 1.2 }

/* Pointing at the flaw. */
#cloth { cursor: crosshair }

.marker {
  fill: none;
  stroke: white;
  stroke-width: 1.5;
  filter: drop-shadow(0 0 1.5px black) drop-shadow(0 0 1px black);
}

.marker > * { vector-effect: non-scaling-stroke }
.marker circle { stroke-width: 2.5 }
.pointer { display: grid; gap: 0.375rem }

.slider {
  display: grid;
  grid-template-columns: 6rem auto minmax(0, 1fr) auto;
  align-items: center;
  gap: 0.375rem;
}

.slider span { font-size: 0.875rem; white-space: nowrap }

.whereabouts {
  min-height: 2.8em;
  margin: 0;
  color: var(--muted-foreground);
  font-size: 0.875rem;
  line-height: 1.4;
}

/* The swatches, beside the patch that they're compared with. */
.comparison {
  display: grid;
  grid-template-columns: 17rem minmax(0, 1fr);
  align-items: start;
  gap: 1.5rem;
}

.comparison aside { position: sticky; top: 0.75rem; display: grid; gap: 0.625rem }
.loupe { display: grid; gap: 0.625rem }
figure { margin: 0 }
figcaption { font-family: var(--font-heading); font-weight: 700; text-align: center }
.viewing { display: grid; justify-items: start; gap: 0.625rem; font-size: 0.875rem }
.swatches { grid-template-columns: repeat(auto-fill, minmax(min(45%, 13rem), 1fr)) }
.swatches.far { grid-template-columns: repeat(auto-fill, minmax(min(100%, 17rem), 1fr)) }

.swatches .badge {
  justify-self: start;
  margin-bottom: 0.125rem;
  background: var(--secondary);
  font-size: 0.75rem;
}

.reference .arrows, .her-flaw .arrows { fill: var(--muted-foreground) }
.cause { font-size: 0.875rem; font-weight: 400; line-height: 1.3 }
.cause + .cause { margin-top: 0.125rem; padding-top: 0.25rem; border-top: 1px dashed var(--line) }

/* A second look at her cloth. */
.looks { grid-template-columns: repeat(auto-fill, minmax(min(45%, 15rem), 1fr)) }
.looks.far { grid-template-columns: repeat(auto-fill, minmax(min(100%, 19rem), 1fr)) }
.looks > figure { padding: 0.5rem }

/* Checking on the loom. */
.lead { margin: 0 0 -0.75rem; color: var(--mark); font-size: 0.9rem; font-weight: 600 }
.sights { grid-template-columns: repeat(auto-fill, minmax(min(100%, 19rem), 1fr)) }
.rejected .swatch { opacity: 0.45 }

/* The fix. */
.mending {
  display: grid;
  grid-template-columns: minmax(0, 1.35fr) repeat(2, minmax(0, 1fr));
  align-items: start;
  gap: 1rem;
}

.mending > .stack { gap: 1rem; padding-inline-end: 1rem }
.also-undone { margin: 0; font-size: 0.9rem }
.instructions { display: grid; gap: 0.625rem; margin: 0; padding-inline-start: 1.5rem }
.instructions li:first-child { font-weight: 700 }
.instructions li::marker { color: var(--mark); font-weight: 700 }
.each-thread { margin: 0; padding: 0; font-size: 0.875rem; list-style: none }
.each-thread li + li { margin-top: 0.375rem }
.restored { display: flex; gap: 0.5rem; margin: 0; color: var(--success); font-size: 0.9rem }
.restored svg { flex: none; margin-top: 0.2em }

.scene {
  display: grid;
  gap: 0.5rem;
  padding: 0.75rem;
  border: 1px solid var(--line);
  border-radius: var(--radius);
  background: var(--paper);
}

.scene.after .arrows { fill: var(--success) }

/* The steps of the search. */
.trail {
  display: flex;
  align-items: center;
  justify-content: space-between;
  gap: 0.5rem;
  min-height: 2rem;
  margin-bottom: -0.25rem;
  font-size: 0.875rem;
}

.trail ol {
  display: flex;
  flex-wrap: wrap;
  gap: 0.25rem 1.25rem;
  margin: 0;
  padding: 0;
  list-style: none;
  counter-reset: step;
}

.trail li {
  display: flex;
  align-items: center;
  gap: 0.4rem;
  margin: 0;
  color: var(--muted-foreground);
  counter-increment: step;
}

.trail li::before {
  content: counter(step);
  width: 1.4rem;
  margin: 0;
  border-radius: 50%;
  background: var(--secondary);
  font-size: 0.75rem;
  line-height: 1.4rem;
  text-align: center;
}

.trail [aria-current] { color: var(--foreground); font-weight: 700 }
.trail [aria-current]::before { background: var(--primary); color: var(--primary-foreground) }
.trail .link { margin: 0; padding: 0; font-size: inherit }

/* Practice. */
.practice-loom, .practice-cloth { align-content: start; border: 2px dashed var(--wood); background: none }
.mending footer .alert { order: 1; flex-basis: 100% }

.solved {
  display: grid;
  justify-items: center;
  gap: 0.75rem;
  padding-block: 1.5rem;
  text-align: center;
}

.solved > svg { width: 3rem; height: 3rem; color: var(--success) }

@media (prefers-reduced-motion: no-preference) {
  #cloth .weave { animation: weave-in 0.7s steps(28) }
}

@keyframes weave-in {
  from { clip-path: inset(100% 0 0 0) }
  to { clip-path: inset(0) }
}
