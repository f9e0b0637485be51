@import "stet/look";

@palette { color: #1f6f8b; gray: warm }

:root {
  --radius: 0.625rem;
  --font-size: 1rem;
  --worthwhile: light-dark(#17735a, #5fd0ac);
  --not-worthwhile: light-dark(#b4531a, #f2a36e);
}

/* A main column with a narrower one beside it, which are stacked on a small screen. */
.with-aside {
  display: grid;
  grid-template-columns: minmax(0, 1fr);
  gap: 2rem;
  align-items: start;
  margin-top: 1.75rem;
}
@media (min-width: 60rem) {
  .with-aside { grid-template-columns: minmax(0, 1fr) 20rem }
  .with-aside.aside-first { grid-template-columns: 20rem minmax(0, 1fr) }
}

/* A form that has a screen to itself, and two fields that share a line in it. */
form.single { width: 100%; max-width: 36rem; margin-inline: auto }
form.single [role=combobox] { width: 100%; margin-top: 0.25rem }
.pair { display: grid; gap: 1rem; align-items: start; grid-template-columns: 1fr 1fr }

.subject { white-space: nowrap }
.subject svg { margin-inline-end: 0.375em; color: var(--primary-text) }
.instructions { --gap: 0.5rem }
.instructions h3 { margin-top: 0.75rem }
.instructions p { white-space: pre-line; overflow-wrap: anywhere }

h1 { overflow-wrap: anywhere }
.columns { align-items: start }
.timer + * { margin-top: 1.75rem }

/* This keeps toasts and notices clear of the links along the bottom of a phone, and lets the end
   of a screen be scrolled clear of a notice. */
@media (max-width: 48rem) {
  .toasts { --toasts-inset: auto 1rem 5rem auto }
  #notices { bottom: calc(4.25rem + env(safe-area-inset-bottom)) }
  .shell > main { padding-bottom: 6rem }
}

/* A tablet's top bar hasn't room for both the app's name and To review. */
@media (48rem < width < 66rem) {
  .shell > header:has(.to-review) .brand span { position: absolute; clip-path: inset(50%) }
}

.account-link { color: inherit; text-decoration: none; flex-wrap: nowrap }

/* Signing in */
.sign-in { width: 100%; max-width: 26rem; margin: 6vh auto 0 }
.sign-in hgroup svg { width: 2rem; height: 2rem; margin-bottom: 0.5rem; color: var(--primary-text) }
.signed-out { visibility: hidden }
.sign-in-again { width: 26rem; border: 0; background: none; box-shadow: none }
.sign-in-again[open] { display: grid; gap: 1rem }
.sign-in-again > .row { order: -1 }
.sign-in-again::backdrop { background: var(--background) }
