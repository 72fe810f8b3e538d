ol { display: grid; gap: 1.25rem; margin: 0; padding: 0; list-style: none }
li { display: flex; gap: 1rem }

li :global(svg) {
  flex: none;
  width: 2.5rem;
  height: 2.5rem;
  padding: 0.6rem;
  border-radius: 50%;
  background: var(--tint);
  color: var(--primary-text);
}
