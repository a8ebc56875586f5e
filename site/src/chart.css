.chart { position: relative; margin: 0; height: 110px }
.speed { height: 140px }
.gap { height: 76px }
svg { display: block; width: 100%; height: 100%; cursor: crosshair; touch-action: pan-y; background: #0f131b }
figcaption, .tick { position: absolute; color: var(--muted-foreground); font-size: 11px; line-height: 1; white-space: nowrap; pointer-events: none }
figcaption { left: 0; bottom: calc(100% + 4px); font-size: 12px }
.tick { right: calc(100% + 6px); translate: 0 50% }
.cursor { position: absolute; inset-block: 0; border-left: 1px solid #ffffffa0; pointer-events: none }
rect { fill: none }
.turn { fill: #ffffff0b; stroke: #ffffff12; vector-effect: non-scaling-stroke }
.selected { fill: #5ac8fa22 }
line { stroke: #ffffff12; vector-effect: non-scaling-stroke }
.zero { stroke: #ffffff50 }
