.invitation { --gap: 1rem; border-color: color-mix(in srgb, var(--primary) 35%, transparent); background: color-mix(in srgb, var(--primary) 4%, var(--card)) }
.invitation > :global(svg) { width: 1.5rem; height: 1.5rem; color: var(--primary-text) }
.invitation > div:first-of-type { flex: 1 1 14rem }
.invitation p { margin-bottom: 0 }

/* The last rows line up across the cards. */
.partners .row:last-child { min-height: 2.25rem; margin-top: auto }
