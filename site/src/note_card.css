.note {
  --ink: var(--partner);
  display: grid;
  gap: 0.3rem;
  padding: 0.7rem 1rem 0.9rem;
  border: 1px solid color-mix(in srgb, var(--ink) 22%, transparent);
  border-radius: var(--radius);
  background: color-mix(in srgb, var(--ink) 5%, var(--card));
}

.note > * { margin: 0 }
.mine { --ink: var(--primary-text) }
.note strong { color: var(--ink) }
.row { min-height: 2rem }
.badge { max-width: 100%; white-space: normal; overflow-wrap: anywhere }
.text { font-family: var(--font-heading); font-size: 1.15rem; white-space: pre-wrap; overflow-wrap: anywhere }

.sealed {
  grid-template-columns: auto 1fr;
  align-items: center;
  gap: 0.9rem;
  border-style: dashed;
  background: repeating-linear-gradient(-45deg, transparent 0 8px, color-mix(in srgb, var(--ink) 5%, transparent) 8px 16px);
}

.sealed > :global(svg) {
  width: 2.25rem;
  height: 2.25rem;
  padding: 0.55rem;
  border-radius: 50%;
  background: var(--ink);
  color: var(--background);
}
