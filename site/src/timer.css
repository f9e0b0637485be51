/* It stays in view below the top bar, whichever screen is open. */
.timer {
  position: sticky;
  top: 4rem;
  z-index: 5;
  display: flex;
  flex-wrap: wrap;
  align-items: center;
  gap: 0.25rem 1rem;
  padding: 0.625rem 0.75rem 0.625rem 1.25rem;
  border-radius: calc(var(--radius) * 1.5);
  background: var(--primary);
  color: var(--primary-foreground);
  box-shadow: 0 0.25rem 1rem rgb(0 0 0 / 20%);
}
.title { flex: 1; min-width: 0; color: inherit; font-weight: 600; overflow-wrap: anywhere }
.clock.number { font-size: 1.5rem; font-weight: 600 }
.row { flex-wrap: nowrap }
.row > * { min-height: 2.75rem; color: var(--foreground); background: var(--card) }
.discard { order: 1 }
.ghost { min-height: 2.75rem; color: inherit }
.ghost:hover, .toggle[aria-expanded=true] { color: var(--foreground); background: var(--card) }
.steps { order: 2; flex-basis: 100%; max-height: 40dvh; margin: 0.375rem 0 0 -0.5rem; overflow-y: auto; border-radius: var(--radius) }
.steps :global(.card) { padding: 1rem; color: var(--foreground) }

@media (max-width: 40rem) {
  .title { flex-basis: calc(100% - 11rem) }
  .discard { order: 0 }
  .clock { flex: 1 }
}
