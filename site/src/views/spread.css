.spread { display: grid; grid-template-columns: minmax(0, 1fr); gap: 0.75rem; padding: 0.75rem }
svg { display: block; width: 100%; max-height: 68vh; background: var(--card) }

/* The zoom buttons stand in the corner, which the rings leave free. */
.spread :global(.map div:has(> button)) { inset: auto 0 0 auto; flex-direction: column }
.spread :global(.map button) { width: 1.6rem; min-width: 0; height: 1.6rem; min-height: 0; padding: 0 }

path, .ring { fill: none }

.ring { stroke: var(--border); stroke-dasharray: 1 5; stroke-linecap: round; stroke-width: 1.5 }
.track { stroke: var(--border); stroke-width: 1.5 }

/* A wire is one long dash, which slides along it as the call is placed. */
.wire { stroke: var(--tone); stroke-dasharray: 1 2; stroke-dashoffset: 1; stroke-width: 2 }
.wire.rescued { stroke-width: 2.75 }
.wire.placed { stroke-dashoffset: 0 }

.node { cursor: pointer; text-anchor: middle }
.disc { fill: var(--card); stroke: var(--tone); stroke-width: 1.75 }
.initials { fill: var(--tone); font-size: 11px; font-weight: 700 }
.name { fill: var(--foreground); font-size: 12px; paint-order: stroke; stroke: var(--card); stroke-linejoin: round; stroke-width: 4 }
.halo { fill: var(--tone); opacity: 0 }
.knows .disc { fill: var(--tone) }
.knows .initials { fill: var(--card) }
.unreachable .disc { stroke-dasharray: 3 3 }
.node:is(:hover, .selected, .ringing) .halo { opacity: 0.25 }

.legend { display: flex; flex-wrap: wrap; justify-content: center; gap: 0.25rem 1rem; margin: 0; padding: 0 }
.legend li { display: flex; align-items: center; gap: 0.35rem; margin: 0; color: var(--muted-foreground); font-size: 0.75rem }
.legend li::before { content: ""; width: 0.7rem; height: 0.7rem; border: 1.5px solid var(--tone); border-radius: 50% }
.legend :is(.regular, .rescued)::before { background: var(--tone) }
.legend .unreachable::before { border-style: dashed }

.replay { display: flex; align-items: center; gap: 0.75rem }
.replay button { flex: none; width: 5.75rem }
.replay input { flex: 1; min-width: 0 }
.replay p { display: grid; width: 8.5rem; margin: 0; line-height: 1.25; text-align: end }

@media (prefers-reduced-motion: no-preference) {
  .wire.placed { transition: stroke-dashoffset 0.8s }
  .disc { transition: fill 0.25s }
  .ringing .halo { animation: ring 0.9s infinite }
}

@keyframes ring {
  from { opacity: 0.5; scale: 0.75 }
  to { opacity: 0; scale: 1.5 }
}
