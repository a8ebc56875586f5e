/* The zoomable frame is only as wide as what it holds asks to be. */
[role="presentation"] { width: 100vw; max-width: 100% }

svg { display: block; width: 100%; user-select: none }
polyline { fill: none; stroke-linejoin: round }

/* This runs between the same two colors as the legend's ramp in map.css. */
.paint polyline { stroke: oklch(calc(0.52 + 0.42 * var(--heat)) 0.17 calc(300 - 195 * var(--heat))) }

.halo { stroke: var(--primary-text); opacity: 0.55 }
.paint { cursor: pointer }
.verge { stroke: #323c4e }
.zone { stroke: var(--stop) }
.zone.early { stroke: var(--early) }
.asphalt { stroke: #1b2230 }
.joint { stroke: var(--night); stroke-width: 1.5 }
line.gate { stroke: white; stroke-width: 4; stroke-dasharray: 3.2 }
.brake { stroke: var(--stop); stroke-width: 3.5; stroke-linecap: round }
.brake.early { stroke: var(--early) }
.crash { fill: var(--stop); stroke: white; stroke-width: 2.5; stroke-linecap: round }
.racer { fill: var(--seat); stroke: var(--night); stroke-width: 1.5; stroke-linejoin: round }

.leader { stroke: #6b7891 }
.tag { --edge: #3b475c; --ink: var(--foreground); pointer-events: none }
.tag[data-kind="brake"], .tag[data-kind="crash"] { --edge: var(--stop); --ink: #ff97a2 }
.tag[data-kind="early"] { --edge: var(--early); --ink: var(--early) }
.tag rect { fill: var(--night); stroke: var(--edge) }
.tag text { fill: var(--ink); font-size: 12px; font-weight: 700; text-anchor: middle }
.tag .detail { fill: #b9c3d4; font-size: 11.5px; font-weight: 400 }
.scale path { fill: none; stroke: var(--muted-foreground) }
.scale text { fill: var(--muted-foreground); font-size: 11px }
