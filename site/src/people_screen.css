/* A badge may hold a long name, so it wraps and doesn't squeeze the person's own. */
.person { flex-wrap: wrap; row-gap: 0.25rem; white-space: normal }
.person .badge { max-width: 100%; height: auto; white-space: normal; overflow-wrap: anywhere }
