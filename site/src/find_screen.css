.asking {
  display: flex;
  flex-wrap: wrap;
  gap: 1rem 2rem;
  align-items: end;
  justify-content: space-between;
  padding: clamp(1rem, 3vw, 1.75rem);
  border-radius: calc(var(--radius) * 2);
  background: color-mix(in oklab, var(--primary) 10%, var(--background));
}
.asking .pair { flex: 0 1 20rem; gap: 0.5rem }

.minutes { display: flex; align-items: center; gap: 0.5rem; margin-inline-end: 0.75rem }
.minutes input { width: 5.5rem; height: 3rem; font-size: 1.5rem; font-weight: 600; text-align: center }
.segmented { background: var(--card) }
.segmented button { min-width: 3rem; height: 2.75rem; font-size: 1rem }
.segmented button[aria-pressed=true] { background: var(--primary); color: var(--primary-foreground) }

.behind { padding-block: 0.375rem; font-size: 0.875rem }
.groups { --gap: 2.25rem }
section { --gap: 0.75rem }

@media (max-width: 40rem) {
  .asking > *, .asking .pair, .segmented { flex: 1 1 100% }
  .segmented button { flex: 1; min-width: 0; padding-inline: 0 }
}
