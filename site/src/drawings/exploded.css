.solid, .tag { cursor: pointer }
.solid polygon { stroke: var(--tint); stroke-linejoin: round }
.solid .top { fill: color-mix(in srgb, var(--tint) 38%, var(--paper)); fill-opacity: 0.88 }
.solid .edge { fill: color-mix(in srgb, var(--tint) 62%, var(--paper)); fill-opacity: 0.92 }
.solid.leg .edge { fill-opacity: 0.4 }
.solid.obstruction { --tint: var(--obstruction); opacity: 0.55 }
.solid.selected .top { stroke: var(--highlight); stroke-width: 2 }
.hole { fill: var(--paper); stroke: var(--ink); stroke-opacity: 0.6; pointer-events: none }

.stem { --color: var(--ink) }
.stem.faulty { --color: var(--fault) }
.stem polyline { stroke: var(--color); stroke-opacity: 0.7; stroke-dasharray: 4 2 }
.stem.selected polyline { stroke: var(--highlight); stroke-opacity: 1; stroke-width: 2; stroke-dasharray: none }
.stem polygon { fill: var(--color); stroke: var(--paper) }
.stem.selected polygon { stroke: var(--highlight); stroke-width: 2 }
.stem text { fill: var(--paper); font-weight: 700 }
.flaw { fill: none; stroke: var(--fault); stroke-width: 2 }
.flaw.missing { fill: var(--fault) }
