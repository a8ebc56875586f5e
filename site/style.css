@import "stet/look";

@palette { color: #5ac8fa; gray: cool }

/* The rules for one view are in the sheet beside it, in src/. These are shared. */
:root {
  --font-size: 14px;
  --radius: 8px;
  --night: #0b0e14;
  --panel: #131822;
  --line: #252d3b;
  --car-a: #eaf2ff;
  --car-b: #ffa94d;
  --go: #4ade9a;
  --stop: #ff6474;
  --early: #ffd84d;
}

body, .page { background: var(--night) }

.page { max-width: 1720px; margin: 0 auto; padding: 0 16px 32px; font-variant-numeric: tabular-nums }
main { display: grid; grid-template-columns: minmax(0, 1fr); gap: 12px; align-content: start }
.overview { display: contents }

/* On a narrow screen the fields come just under the map, unless there's a warning to read first. */
.sidebar, .traces { order: 1 }
.findings:not(:has(.too-fast)), .splits, .about { order: 2 }

@media screen and (min-width: 900px) {
  main { grid-template-columns: 340px minmax(0, 1fr) }
  main > *, .overview > * { grid-column: 2 }
  .sidebar { grid-area: 1 / 1 / 7; align-self: start; position: sticky; top: 12px; max-height: calc(100dvh - 24px); overflow-y: auto }
}

@media screen and (min-width: 1240px) {
  .overview { display: grid; grid-template-columns: minmax(0, 1fr) 290px; gap: 12px }
  .overview > * { grid-column: auto }
}

.panel { background: var(--panel); border: 1px solid var(--line); border-radius: 12px; padding: 12px 16px }
.panel > header { display: flex; flex-wrap: wrap; align-items: center; gap: 4px 14px; margin-bottom: 8px }
.panel > header p { margin: 0; color: var(--muted-foreground); font-size: 13px }
h2 { margin: 0; font-size: 15px }

.seat-a { --seat: var(--car-a) }
.seat-b { --seat: var(--car-b) }
.dot { display: inline-block; flex: none; width: 9px; height: 9px; border-radius: 50%; background: var(--seat) }
.gain { color: var(--go) }
.loss { color: var(--stop) }

.splits table { --row-background: var(--panel) }
.splits tbody tr:has(.total) { font-weight: 700 }

/* Where room is short, the columns that the list and the map repeat make way for the times. */
@media (max-width: 1150px) { .splits tr > :nth-child(2) { display: none } }
@media (max-width: 600px) {
  .splits tr > :is(:nth-child(3), :nth-child(4), :nth-child(6)) { display: none }
  .splits tr > * { padding-inline: 4px; font-size: 13px }
}

.hint { margin: 0; color: var(--muted-foreground); font-size: 12.5px; line-height: 1.45 }
.sidebar { padding-top: 4px }
.sidebar .stack { --gap: 10px; margin-top: 14px }
.pieces { display: grid; grid-template-columns: minmax(0, 1fr); gap: 4px }
.pieces > li { display: flex; align-items: start; gap: 2px; padding: 2px 8px 2px 4px; border: 1px solid transparent; border-radius: 8px; background: #1a202d }
.pieces > li:has(.open) { border-color: var(--primary-text) }

/* A description is wider than a phone, so it wraps. */
.earlier-designs { max-width: calc(100vw - 16px) }
.earlier-designs [role=menuitem] { white-space: normal; padding-block: 5px }
