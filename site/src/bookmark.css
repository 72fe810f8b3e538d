.bar { display: flex; align-items: center; gap: 0.6rem }
progress { flex: 1; min-width: 0 }
form { --gap: 0.5rem; align-items: center }
input { flex: none; width: 4.5rem; text-align: center }
input:not(:focus)::placeholder { color: var(--foreground) }

/* Stet puts a refusal right after the field, which would be in the middle of the sentence. */
form > :global([role=alert]) { order: 1; flex-basis: 100%; color: var(--destructive) }
