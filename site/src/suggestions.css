ol, ul { display: grid; margin: 0; padding: 0; list-style: none }
li, h3, p { margin: 0 }
.ranked, .untried { gap: 0.625rem }

.ranked > li {
  display: grid;
  grid-template-columns: auto minmax(0, 1fr) 8.5rem auto;
  gap: 0.75rem 1rem;
  align-items: start;
  padding: 1rem 1.25rem;
}
.untried > li {
  display: grid;
  gap: 0.625rem;
  padding: 0.875rem 1rem;
  border: 1px dashed var(--input);
  border-radius: var(--radius);
}

.place {
  display: grid;
  place-items: center;
  width: 1.75rem;
  height: 1.75rem;
  border-radius: 50%;
  background: var(--muted);
  font-size: 0.875rem;
  font-weight: 600;
}

.about { display: grid; gap: 0.25rem; overflow-wrap: anywhere }
h3 { font-size: 1.125rem }
h3 a { color: inherit; text-decoration: none }
h3 a:hover { text-decoration: underline }
.untried h3 { font-size: 1rem }
.tags { display: flex; flex-wrap: wrap; gap: 0 1rem }
.tags, .history, .facts { font-size: 0.875rem }
.tags, .history, .facts :global(svg) { color: var(--muted-foreground) }
.facts { gap: 0.125rem; margin-top: 0.25rem }
.facts li { display: flex; gap: 0.375em }
.facts :global(svg) { flex: none; margin-top: 0.2em }
.own { font-weight: 500 }

.score { --tone: var(--worthwhile); display: grid; gap: 0.25rem; justify-items: end }
.score.poor { --tone: var(--not-worthwhile) }
.score strong { color: var(--tone); font-size: 1.75rem; line-height: 1 }
.bar { width: 100%; height: 0.375rem; border-radius: 1rem; background: var(--border); overflow: hidden }
.bar rect { fill: var(--tone) }

.ranked .buttons { display: grid; gap: 0.25rem; margin-inline-start: 0.5rem }

@media (max-width: 40rem) {
  .ranked > li { grid-template-columns: auto minmax(0, 1fr); gap: 0.625rem 0.75rem; padding: 1rem }
  .score { grid-column: 2; display: flex; flex-wrap: wrap; align-items: center; gap: 0.25rem 0.5rem }
  .score strong { font-size: 1.375rem }
  .bar { flex: 1 1 2rem }
  .ranked .buttons { grid-column: 2; grid-template-columns: 1fr 1fr; margin: 0 }
}
