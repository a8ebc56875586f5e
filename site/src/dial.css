.dial { display: grid; grid-template-columns: 76px minmax(0, 1fr) 66px 28px; align-items: center; gap: 0 6px; font-size: 13px }
input { width: 100%; min-width: 0; margin: 0 }
input[type="number"] { height: 28px; min-height: 0; padding: 0 8px; text-align: end; appearance: textfield }
input::-webkit-inner-spin-button { display: none }
small { color: var(--muted-foreground) }
p { grid-column: 1 / -1; margin: 2px 0; color: var(--stop) }
