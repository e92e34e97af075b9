/* On a narrow screen, everything is in one column, and the loupe stays above the swatches. */
@media (max-width: 52rem) {
  .masthead hgroup p { font-size: 0.875rem }
  .question h2 { font-size: 1.35rem }
  .trail ol { gap: 0.25rem 0.625rem }
  .trail [aria-current] ~ li { gap: 0; font-size: 0 }
  .answers .choice { grid-template-columns: minmax(0, 1fr) minmax(0, 1fr) }
  .comparison { display: block }
  .comparison aside { display: contents }

  .loupe {
    position: sticky;
    top: 0;
    z-index: 1;
    grid-template-columns: min(42%, 11rem) minmax(0, 1fr);
    align-items: center;
    padding-block: 0.25rem;
    border-bottom: 1px solid var(--line);
    background: var(--cotton);
  }

  .loupe figcaption, .whereabouts { font-size: 0.75rem; line-height: 1.25 }
  .pointer, .slider { row-gap: 0.125rem }
  .slider { grid-template-columns: auto minmax(0, 1fr) auto }
  .slider span { grid-column: 1 / -1; font-size: 0.8rem; line-height: 1.1 }

  .viewing {
    display: flex;
    flex-wrap: wrap;
    align-items: center;
    justify-content: space-between;
    margin-block: 0.75rem;
  }

  .swatches { gap: 0.5rem }
  .swatches .choice { padding: 0.25rem }
  .looks, .looks.far { grid-template-columns: repeat(2, minmax(0, 1fr)) }
  .mending { grid-template-columns: repeat(auto-fit, minmax(min(100%, 16rem), 1fr)) }
  .mending > .stack { grid-column: 1 / -1; padding: 0 }
  .editor { grid-template-columns: minmax(0, 1fr) }
}

/* Even on a phone that's turned on its side, a second look's pictures start a row of their own. */
@media (max-width: 64rem) {
  .looks > button:first-of-type { grid-column-start: 1 }
}
