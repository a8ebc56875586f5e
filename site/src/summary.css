.summary { display: grid; grid-template-columns: 1fr 1fr; gap: 12px; margin: 0 }
@media (min-width: 600px) { .summary { grid-template-columns: none; grid-auto-flow: column; grid-auto-columns: 1fr } }
div { background: var(--panel); border: 1px solid var(--line); border-radius: 12px; padding: 8px 16px }
dt { display: flex; align-items: center; gap: 7px }
dt, dd { margin: 0; color: var(--muted-foreground); font-size: 12.5px; font-weight: 400 }
dt + dd { color: var(--foreground); font-size: 24px; font-weight: 700; line-height: 1.2 }
dd.gain { color: var(--go) }
dd.loss { color: var(--stop) }
