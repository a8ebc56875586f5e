.replay { min-width: 88px }
.map .legend { margin-inline-end: auto; display: flex; align-items: center; gap: 6px }

/* The road's paint in map_drawing.css runs between the same two colors. */
.ramp { width: 72px; height: 8px; border-radius: 4px; background: linear-gradient(90deg in oklch decreasing hue, oklch(0.52 0.17 300), oklch(0.94 0.17 105)) }
