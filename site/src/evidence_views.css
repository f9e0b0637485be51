.chart { display: grid; grid-template-columns: repeat(6, minmax(0, 1fr)); margin: 0; padding: 0; list-style: none }
.chart li { display: grid; justify-items: center; align-content: start; margin: 0; text-align: center }
.chart svg {
  box-sizing: border-box;
  width: 100%;
  height: 9rem;
  margin-bottom: 0.375rem;
  padding-inline: 16%;
  border-bottom: 1px solid var(--input);
}
.chart strong, .chart small { font-size: clamp(0.75rem, 3vw, 0.875rem) }

/* The two differ in lightness as well as in hue, for readers who can't tell green from orange. */
.worthwhile { --fill: var(--worthwhile) }
.not-worthwhile { --fill: color-mix(in oklab, var(--not-worthwhile) 45%, var(--card)) }
rect { fill: var(--fill) }

.legend { --gap: 1rem; justify-content: center; font-size: 0.875rem }
.legend span::before {
  content: "";
  display: inline-block;
  width: 0.75em;
  height: 0.75em;
  margin-inline-end: 0.375em;
  border-radius: 0.2em;
  background: var(--fill);
}

.alert { max-width: none }

@media (max-width: 40rem) {
  .stats { display: grid; grid-template-columns: repeat(3, minmax(0, 1fr)); gap: 0.75rem }
  .stats dt { font-size: 0.8125rem }
  .stats dd { font-size: 1.25rem }
  .unit { display: block }
}
