.ply .steel { fill: color-mix(in srgb, var(--tint) 55%, var(--paper)); stroke: var(--tint) }
.ply .hole { fill: var(--paper); stroke: var(--tint) }
.undrilled { fill: var(--fault); stroke: var(--fault) }
.misaligned { fill: var(--fault); fill-opacity: 0.45; stroke: var(--fault) }
.nearby { fill: var(--tint, var(--obstruction)); fill-opacity: 0.3; stroke: var(--tint, var(--obstruction)) }

.room { --color: var(--ink) }
.room.blocked { --color: var(--fault) }
.room rect { fill: var(--color); fill-opacity: 0.05; stroke: var(--color); stroke-opacity: 0.5; stroke-dasharray: 4 3 }
.room.blocked rect { fill-opacity: 0.2; stroke-opacity: 1 }
.room text { fill: var(--color); fill-opacity: 0.8 }

.hardware rect { fill: color-mix(in srgb, var(--ink) 88%, var(--paper)); stroke: var(--paper) }
.hardware .washer { fill: var(--highlight) }
.thread { fill: none; stroke: var(--paper); stroke-opacity: 0.55 }

.length-line { fill: none; stroke: var(--ink) }
.note { fill: var(--ink) }
.side { fill: var(--ink); fill-opacity: 0.6 }
