.ledge { fill: none; stroke: #bdf3ff; stroke-width: 4; stroke-linecap: round; animation: appear 0.6s 0.5s backwards }
.apparition { animation: appear 0.6s backwards }
.sheet { fill: #dff9ffd9 }
.hollow { fill: #26225a }
.reach { fill: #dff9ff; font: 700 40px var(--font-letters); text-anchor: middle }
.hover { animation: hover 2s ease-in-out infinite alternate }

@keyframes appear { from { opacity: 0; translate: 0 12px } }
@keyframes hover { to { translate: 0 -7px } }
