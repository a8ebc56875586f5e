.piece { flex: 1; min-width: 0 }
.title { display: flex; align-items: center; gap: 7px; width: 100%; min-height: 32px; white-space: nowrap; cursor: pointer }
.title small { margin-inline-start: auto; overflow: hidden; text-overflow: ellipsis; color: var(--muted-foreground); font-size: 12px }
.open .title, .title:hover { color: var(--primary-text) }

/* The fields reach back under the row's handle. */
.fields { display: grid; grid-template-columns: 1fr auto; gap: 6px; margin-inline-start: -26px; padding: 2px 0 6px }
.fields > :global(.dial) { grid-column: 1 / -1 }
.segmented { justify-self: start }
.remove { grid-column: 2 }
.row > button { flex: 1 }
