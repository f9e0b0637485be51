/* The button sits among the nav's links, which on a phone are under the thumb. */
.to-review {
  position: relative;
  display: flex;
  align-items: center;
  gap: 0.5rem;
  padding: 0.375rem 0.75rem;
  color: var(--primary-text);
  font-weight: 600;
  white-space: nowrap;
}
.count {
  min-width: 1.25rem;
  padding-inline: 0.3125rem;
  border-radius: 1rem;
  background: var(--primary);
  color: var(--primary-foreground);
  font-size: 0.8125rem;
  line-height: 1.25rem;
  text-align: center;
}

/* Only the sessions scroll, so Close stays at the bottom. */
.sheet { max-height: 85dvh; padding: 1rem max(1rem, 50vw - 18rem); overflow: hidden }
.sheet[open] { display: flex; flex-direction: column; gap: 0.5rem }
.sheet > * { margin-block: 0 }
.notices { color: var(--muted-foreground); font-size: 0.875rem }
.sessions { margin: 0 -1rem; padding: 0 1rem; overflow-y: auto; overscroll-behavior: contain; list-style: none }
.sessions > li {
  display: grid;
  gap: 0.5rem;
  margin: 0 -0.25rem;
  padding: 0.875rem 0.25rem;
  border-top: 1px solid var(--border);
}

/* The list has no limit, so the rest of a long one is laid out only when it's in view. */
.sessions > li:nth-child(n + 20) { content-visibility: auto; contain-intrinsic-height: auto 10rem }

hgroup, h3, p { margin: 0 }
h3 { overflow-wrap: anywhere }
.heading, .corrections { display: flex; align-items: center; gap: 0.5rem }
.heading hgroup { flex: 1; min-width: 0 }
.heading button { width: 2.75rem; height: 2.75rem }
.corrections input { flex: none; width: 4rem; height: 2.75rem; font-weight: 600; text-align: center }
.segmented { flex: 1; flex-wrap: nowrap; margin-inline-start: 0.5rem }
.segmented button { flex: 1; height: 2.75rem; padding-inline: 0.25rem }
.answers button:enabled { background: var(--primary); color: var(--primary-foreground) }
.answers { gap: 0.5rem }
.answers button { height: 3.25rem; padding-inline: 0.25rem }
.close { flex: none; height: 2.75rem; margin: 0 }

@media (max-width: 48rem) {
  .to-review { flex: 1; flex-direction: column; justify-content: center; gap: 0.125rem; padding: 0; font-size: 0.6875rem }
  .to-review :global(svg) { width: 1.375rem; height: 1.375rem }
  .count { position: absolute; top: 0.125rem; inset-inline-start: calc(50% + 0.375rem) }
}
