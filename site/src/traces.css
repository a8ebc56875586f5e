.plots { display: grid; grid-template-columns: minmax(0, 1fr); gap: 22px; padding-inline-start: 26px }
.readout { display: flex; flex-wrap: wrap; gap: 2px 16px; margin-inline-start: auto !important; color: var(--foreground) !important }
.readout span { display: flex; align-items: center; gap: 6px }
.readout span + span { min-width: 204px }

.strip { position: relative; height: 18px; font-size: 11.5px; line-height: 18px; text-align: center }
.strip > div { position: absolute; height: 100%; container-type: inline-size; background: #1c2331; box-shadow: inset 1px 0 var(--panel), inset -1px 0 var(--panel) }
.names { font-weight: 700 }
.gaps { margin-top: -20px }

/* A piece that's too short for its words goes without. They're still in the table. */
@container (width < 17px) { .names span { visibility: hidden } }

/* A figure's width depends on its digits and the font. So an unseen copy takes that much of the piece,
   and the figure is shown only if enough is spare. Centered, it ends halfway across what's spare. */
.fit { display: flex; height: 100%; overflow: hidden; white-space: nowrap }
.fit::before { content: attr(data-figure); visibility: hidden }
.spare { flex: 1; position: relative; container-type: inline-size }
.spare span { position: absolute; right: 50% }
@container (width < 7px) { .spare span { visibility: hidden } }

.line, .limit { fill: none; vector-effect: non-scaling-stroke }
.line { stroke: var(--seat); stroke-width: 1.8; stroke-linejoin: round }
.doomed { stroke-dasharray: 6 4 }
.limit { stroke: var(--seat); stroke-width: 1.5; stroke-dasharray: 1.5 4; opacity: 0.8 }
.go { fill: var(--go); opacity: 0.4 }
.stop { fill: var(--stop); opacity: 0.5 }
.cross { position: absolute; translate: -50% 50%; color: var(--stop); font-size: 18px; font-weight: 700; pointer-events: none }

.distance { position: relative; height: 34px; margin-top: -18px }
.distance input { display: block; width: calc(100% + 16px); max-width: none; height: 18px; min-height: 0; margin: 0 -8px }
.distance span { position: absolute; bottom: 0; translate: -50% 0; color: var(--muted-foreground); font-size: 11px; white-space: nowrap }
