@import "stet/look";
@import "./styles/pictures.css";
@import "./styles/finder.css";
@import "./styles/patterns.css";
@import "./styles/narrow.css";

@palette { color: #b3242f; gray: warm }

/* The page is the color of unbleached cotton, so that the dyed threads stand out. */
:root {
  --font-heading: "Iowan Old Style", "Palatino Linotype", Palatino, Georgia, "Liberation Serif", serif;
  --font-size: 16px;
  --radius: 10px;
  --cotton: light-dark(#f8f2e6, #1c1816);
  --paper: light-dark(#fffdf8, #282320);
  --line: light-dark(#e2d6c0, #433a34);
  --wood: light-dark(#c9a06a, #8d6b41);
  --wood-edge: light-dark(#8f6a3a, #5c4426);
  --secondary: light-dark(#f2e9d6, #342c28);
  --accent: light-dark(#f1e7d3, #352d29);
  --mark: light-dark(#b3242f, #ff8f86);
}

html, body { background: var(--cotton) }
h2, h3 { font-family: var(--font-heading) }

.page { max-width: 1160px; margin-inline: auto; padding: 1rem clamp(0.75rem, 3vw, 2rem) 3rem }

.masthead {
  display: flex;
  flex-wrap: wrap;
  align-items: center;
  gap: 0.5rem 1.5rem;
  margin-bottom: 1rem;
}

.masthead hgroup { flex: 1 1 20rem }
.masthead h1 { font-size: clamp(1.5rem, 4vw, 2rem); letter-spacing: -0.01em }

/* A plain button is nearly the color of the page, so it needs an edge. */
button:not(.primary, .ghost, .link, .plain, [role="tab"], [aria-pressed], [class*="handle"]) {
  border: 1px solid var(--line);

  &:hover { border-color: var(--wood-edge) }
}

hgroup p { margin: 0; color: var(--muted-foreground) }
.kind { font-weight: 600 }

.glossary { margin-top: 2.5rem; font-size: 0.9rem }

.glossary dl {
  display: grid;
  grid-template-columns: repeat(auto-fill, minmax(min(100%, 18rem), 1fr));
  gap: 0.75rem 1.5rem;
}

.glossary dl > div { display: block }
.glossary dt { color: inherit; font-weight: 700 }
.glossary dd { margin: 0; color: var(--muted-foreground) }
