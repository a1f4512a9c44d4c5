.map {
  display: flex;
  flex-direction: column;
  max-height: calc(100svh - var(--look-bars) - 2rem);
  overflow: hidden;
  background: var(--ground);
  border: 1px solid var(--border);
  border-radius: var(--radius);
  --ground: light-dark(#e6ebd6, #1d271e);
  --gravel: light-dark(#fbf6e6, #4b4738);
}

/* The frame has the map's shape, unless that would be too tall for the window. */
.frame {
  container-type: size;
  width: 100%;
  min-height: 5rem;
  aspect-ratio: var(--map-width) / var(--map-height);
}

.frame :global(.zoomable-picture) { width: fit-content; margin-inline: auto }

svg {
  display: block;
  width: min(100cqw, 100cqh * var(--map-width) / var(--map-height));
  height: auto;
  user-select: none;
}

.shade-0 { fill: light-dark(#bccda5, #29392b) }
.shade-1 { fill: light-dark(#a6bf96, #2f4533) }
.shade-2 { fill: light-dark(#cbd7b2, #243126) }

.gravel path, .glow path { stroke-linejoin: round; stroke-linecap: round }
.gravel path { fill: var(--gravel); stroke: var(--gravel); stroke-width: 8 }

.gravel .track {
  fill: none;
  stroke: light-dark(#a39c8b, #7d786b);
  stroke-width: 3;
  stroke-dasharray: 5 7;
}

.glow path { fill: var(--foreground); stroke: var(--foreground); stroke-width: 12 }
.glow .track { fill: none; stroke-opacity: 0.25 }

.ribbon { fill: var(--hauler); stroke: var(--hauler); stroke-width: 0.6 }

.trucks {
  fill: none;
  stroke: #fff;
  stroke-opacity: 0.75;
  stroke-width: 2;
  stroke-linecap: round;
  stroke-dasharray: 5 41;
}

/* The trucks show which way the timber goes and then rest, so an idle page draws nothing. */
@media (prefers-reduced-motion: no-preference) { .trucks { animation: haul 2.6s linear 5 } }
@keyframes haul { to { stroke-dashoffset: 46 } }

.selectable .leg { cursor: pointer }
.target { fill: none; stroke: transparent }

text {
  text-anchor: middle;
  fill: var(--foreground);
  stroke: var(--ground);
  stroke-width: 4;
  stroke-linejoin: round;
  paint-order: stroke;
}

.beside-bridge text { text-anchor: end }
.name { font-size: 14.5px; font-weight: 600 }
.cost { font-size: 13.5px; fill: var(--muted-foreground) }
.selectable .leg:hover text, .selected text { fill: var(--foreground); font-weight: 700 }

.caption {
  margin: 0;
  padding: 0.45rem 1.1rem;
  background: var(--card);
  color: var(--muted-foreground);
  font-size: 0.85rem;
}

.moved { display: block; color: var(--foreground) }

/* On a phone the map is enlarged, and a drag moves it. So it leaves room to scroll the page by. */
@media (max-width: 40rem) {
  .frame { height: min(55svh, var(--map-height) * 0.85px + 2.5rem) }
}
