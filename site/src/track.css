.track { display: grid; gap: 0.5rem; padding: 0.9rem 1.5rem 1.1rem }
.lane { --ink: var(--partner); padding-top: 2rem }
.mine { --ink: var(--primary-text) }
.book { position: relative; height: 0.7rem; border-radius: 1rem; background: color-mix(in srgb, var(--ink) 13%, transparent) }
.read { height: 100%; border-radius: inherit; background: var(--ink); transition: width 0.5s }

.pin {
  position: absolute;
  bottom: calc(100% + 0.4rem);
  display: grid;
  place-items: center;
  width: 1.4rem;
  height: 1.4rem;
  border: 1.5px solid var(--ink);
  border-radius: 50% 50% 0;
  background: var(--card);
  color: var(--ink);
  translate: -50%;
  rotate: 45deg;
}

.pin.closed { background: var(--ink); color: var(--card) }
.pin :global(svg) { width: 0.7rem; height: 0.7rem; rotate: -45deg }
.caption { margin-top: 0.4rem; gap: 0 1rem; font-size: 0.9rem }
.caption :global(small) { font-size: inherit }
.caption strong { color: var(--ink) }

@media (min-width: 40rem) {
  .outlook { margin-inline-start: auto }
}
