.minutes { max-width: 7rem; height: 3rem; font-size: 1.5rem; font-weight: 600; text-align: center }

fieldset { margin: 0; padding: 0; border: 0 }
.pair { gap: 0.5rem }

/* Each answer is a tile, large enough to press with a thumb on the way out of a room. */
.choice {
  position: relative;
  display: flex;
  align-items: center;
  justify-content: center;
  gap: 0.5rem;
  min-height: 3.25rem;
  padding: 0.5rem;
  border: 1px solid var(--input);
  border-radius: var(--radius);
  background: var(--card);
}
.choice input { position: absolute; inset: 0; width: 100%; height: 100%; margin: 0; opacity: 0; cursor: pointer }
.choice:has(:checked) { border-color: var(--primary); background: var(--primary); color: var(--primary-foreground) }
.choice:has(:focus-visible) { outline: 2px solid var(--ring); outline-offset: 2px }
