ol { margin: 0; padding: 0; list-style: none }

/* The threads hang from a line, in the order of the book. */
li {
  position: relative;
  display: grid;
  gap: 0.5rem;
  padding-block-end: 1.5rem;
  padding-inline-start: 1.4rem;
  border-inline-start: 2px solid var(--border);
}

li::before {
  content: "";
  position: absolute;
  inset-inline-start: -7px;
  top: 0.2rem;
  width: 12px;
  height: 12px;
  border-radius: 50%;
  background: var(--muted-foreground);
  outline: 4px solid var(--background);
}

h2 { font-size: 1.1rem; line-height: 1.1 }
.link { justify-self: start; font-size: 0.875rem }
