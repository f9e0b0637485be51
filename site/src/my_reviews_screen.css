.buttons { flex-wrap: nowrap; justify-content: end }
.buttons button { margin-inline: 0 }

/* On a phone each review is three lines: its activity, its answers, and when it was written. */
@media (max-width: 48rem) {
  .own-reviews :global(tbody tr:has(.buttons)) {
    display: grid;
    grid-template-columns: auto auto minmax(0, 1fr) auto;
    gap: 0.125rem 0.625rem;
    align-items: center;
  }
  .own-reviews :global(tr:has(.buttons) > td) { width: auto; min-height: 0; margin: 0; padding: 0; white-space: nowrap }
  .own-reviews :global(tr:has(.buttons) > td::before) { content: none }
  .own-reviews :global(tr > td[data-label=Activity]) { grid-area: 1 / 1 / 2 / 4; min-width: 0 }
  .own-reviews a { display: block; overflow: hidden; text-overflow: ellipsis }
  .own-reviews :global(td[data-label=Minutes]) { grid-area: 2 / 1 }
  .own-reviews :global(td[data-label=Minutes]::after) { content: " min" }
  .own-reviews :global(td[data-label=Ending]) { grid-area: 2 / 2 }
  .own-reviews :global(td[data-label=Verdict]) { grid-area: 2 / 3 / 3 / 5 }
  .own-reviews :global(td[data-label=Verdict] .badge) { margin: 0 }
  .own-reviews :global(td[data-label=Written]) { grid-area: 3 / 1 / 4 / 5; color: var(--muted-foreground) }
  .own-reviews :global(td[data-label=Change]) { grid-area: 1 / 4 }
}
