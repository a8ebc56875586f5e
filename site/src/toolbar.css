.toolbar { display: flex; flex-wrap: wrap; align-items: center; justify-content: space-between; gap: 8px 16px; padding: 12px 0 }
hgroup { display: flex; flex-wrap: wrap; align-items: baseline; gap: 0 14px }
h1 { margin: 0; font-size: 21px; font-style: italic; font-weight: 800 }
hgroup p { margin: 0; color: var(--muted-foreground) }
.row { --gap: 6px }
.alert { margin: 0 0 12px }
