.ring { fill: none; stroke: var(--highlight); stroke-dasharray: 2 2; pointer-events: none }
.handle { cursor: move; touch-action: none }
.handle circle { fill: var(--highlight); stroke: transparent; stroke-width: 16 }
.handle path { fill: none; stroke: var(--paper); stroke-width: 1.3; stroke-linecap: round; stroke-linejoin: round }
