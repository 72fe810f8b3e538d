figure { position: relative; margin: 0 }
svg { display: block; width: 100%; height: 9.5rem; overflow: visible; border-block: 1px solid var(--border) }
.area { fill: var(--tint) }

/* The stroke shows a break that began today, and has no width yet. */
.break { fill: var(--muted-foreground); stroke: var(--muted-foreground); stroke-width: 3; vector-effect: non-scaling-stroke; opacity: 0.2 }

polyline {
  fill: none;
  stroke: var(--primary-text);
  stroke-width: 2.5;
  stroke-linecap: round;
  stroke-linejoin: round;
  vector-effect: non-scaling-stroke;
}

.resting, .ahead { stroke-dasharray: 2 7; opacity: 0.6 }
.dot { stroke-width: 11 }
.last-page { position: absolute; top: 0.2rem }
figcaption { display: flex; justify-content: space-between; margin-top: 0.3rem; font-size: 1rem }
