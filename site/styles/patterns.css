/* The patterns to choose from. */
.screen-header {
  display: flex;
  flex-wrap: wrap;
  align-items: end;
  justify-content: space-between;
  gap: 0.75rem;
  margin-block: 1.5rem 1rem;
}

.unread { margin-block: 0 1rem }

.gallery {
  display: grid;
  grid-template-columns: repeat(auto-fill, minmax(min(100%, 15.5rem), 1fr));
  gap: 1rem;
  margin: 0;
  padding: 0;
  list-style: none;
}

.gallery li { grid-template-rows: 1fr auto auto; margin: 0 }
.gallery li[aria-current] { border-color: var(--success) }
.gallery .swatch { aspect-ratio: 468 / 298 }
.gallery hgroup, .gallery .row { padding-inline: 0.375rem }
.gallery h3 { font-size: 1.25rem; overflow-wrap: anywhere }
.gallery hgroup p { font-size: 0.875rem }
.gallery .row { flex-wrap: nowrap; gap: 0 }
.gallery .row > :first-child { margin-inline-end: auto }
.gallery .ghost:not(.icon) { padding-inline: 0.5rem }

/* On a touch screen the delete button is larger, and needs some of the card's padding. */
.gallery .ghost.icon { margin-inline-end: -0.75rem }

/* The pattern's form. */
.editor {
  display: grid;
  grid-template-columns: minmax(0, 1fr) minmax(0, 1fr);
  align-items: start;
  gap: 2rem;
  max-width: none;
}

.editor > .stack { gap: 1.25rem }
.unused { margin: -0.5rem 0 0 }
.editor aside { position: sticky; top: 0.75rem }
.editor :is(input:not([type="checkbox"]), textarea, select) { background-color: var(--paper) }

.editor textarea {
  min-height: 0;
  max-height: 12rem;
  font-variant-numeric: tabular-nums;
  word-spacing: 0.2em;
}

.preview { display: grid; gap: 0.375rem }
.preview figcaption { color: var(--muted-foreground); font: inherit; font-size: 0.875rem }

.band {
  width: 96%;
  height: 1.25rem;
  margin-inline: auto;
  border-radius: 4px;
  shape-rendering: crispEdges;
}

.loom-fields { display: grid; grid-template-columns: 1fr 1fr 2fr; gap: 0.75rem }
.loom-fields label { display: flex; flex-direction: column; align-items: stretch }
.yarn-picker { display: flex; align-items: center; gap: 0.5rem }

.yarn-picker i {
  flex: none;
  width: 1.5rem;
  height: 1.5rem;
  border: 1px solid var(--line);
  border-radius: 50%;
}

.yarn-picker select { flex: 1; min-width: 0 }
.editor fieldset { display: grid; gap: 0.5rem; min-width: 0 }
.editor .tie-up { gap: 0.25rem }
.tie-up div { display: flex; align-items: center; gap: 0.25rem }
.tie-up span { flex: none; width: 4.25rem; color: var(--muted-foreground); font-size: 0.875rem }

.tie-up :is(input, b) {
  flex: 0 1 1.75rem;
  width: auto;
  min-width: 0;
  height: 1.75rem;
  margin: 0;
  text-align: center;
}

.stripe-row {
  display: grid;
  flex: 1;
  grid-template-columns: minmax(0, 1fr) 4.25rem auto auto;
  align-items: center;
  gap: 0.5rem;
}

.stripe-row input { width: 100%; text-align: end }
