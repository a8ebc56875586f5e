.dial { display: grid; grid-template-columns: 76px minmax(0, 1fr) 66px 28px; align-items: center; gap: 0 6px; font-size: 13px }
input { width: 100%; min-width: 0; margin: 0 }
input[type="number"] { height: 28px; min-height: 0; padding: 0 8px; text-align: end; appearance: textfield }
input::-webkit-inner-spin-button { display: none }
small { color: var(--muted-foreground) }
.unset input[type="range"] { opacity: 0.45 }

/* The button lies in the empty start of the number's field, so nothing moves when it appears. */
input[type="number"], .clear { grid-area: 1 / 3 }
.clear { justify-self: start; display: grid; place-items: center; width: 24px; height: 28px; color: var(--muted-foreground); cursor: pointer }
.clear:hover { color: var(--foreground) }
p { grid-column: 1 / -1; margin: 2px 0; color: var(--stop) }
