.steel, .block, .bolt { cursor: pointer }
.steel .flat { fill: color-mix(in srgb, var(--tint) 26%, var(--paper)); fill-opacity: 0.86; stroke: var(--tint); stroke-width: 1.25 }
.steel .leg { fill: var(--tint); fill-opacity: 0.8 }
.steel.far .flat { stroke-dasharray: 5 3 }
.steel.far .leg { fill-opacity: 0.35 }
.steel:hover .flat { stroke-width: 2 }

.block polygon { fill: var(--obstruction); fill-opacity: 0.16; stroke: var(--obstruction); stroke-width: 1.25 }
.block polyline { fill: none; stroke: var(--obstruction); stroke-opacity: 0.45 }
.block.far polygon { stroke-dasharray: 5 3 }

.work-line { stroke: var(--ink); stroke-opacity: 0.28; stroke-dasharray: 14 4 2 4; pointer-events: none }
.work-point { fill: var(--paper); stroke: var(--ink) }
.holes circle { fill: var(--paper); stroke: var(--ink); stroke-opacity: 0.7; pointer-events: none }

.bolt polygon { fill: var(--ink); stroke: var(--paper); stroke-linejoin: round }
.bolt text { fill: var(--paper); font-weight: 700 }
.bolt.faulty polygon { fill: var(--fault) }
.bolt:hover polygon { stroke: var(--ink); stroke-width: 2 }
.socket { fill: var(--highlight); fill-opacity: 0.22; stroke: var(--highlight); stroke-width: 2 }

.dimensions { pointer-events: none }
.dimensions polygon { fill: none; stroke: var(--highlight); stroke-width: 2 }
.dimensions polyline { fill: none; stroke: var(--highlight); stroke-opacity: 0.7 }
.dimensions text { fill: var(--highlight) }
