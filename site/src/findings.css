.findings { display: flex; flex-direction: column }
.cards { display: grid; gap: 6px; align-content: start; }
article { border-inline-start: 3px solid var(--stop); border-radius: 2px 8px 8px 2px; padding: 8px 10px; background: #1a202d }
.whose { display: flex; align-items: center; gap: 7px; color: var(--muted-foreground); font-size: 12.5px }
.early { border-color: var(--early) }
.too-fast { background: #38161e }
h3 { text-wrap: wrap; display: flex; align-items: center; gap: 6px; margin: 0; font-size: 14px }
p { margin: 3px 0 0; color: #b9c3d4; font-size: 13px; line-height: 1.4 }
.why { margin-top: 5px }
strong { color: var(--early) }
.row { --gap: 6px; margin-top: 8px }

/* Beside the map, the cards scroll so as not to push the traces down. */
@media screen and (min-width: 1240px) {
  .findings { contain: size; padding-bottom: 0 }
  .cards { overflow-y: auto; scrollbar-width: thin; padding-bottom: 20px; mask: linear-gradient(to top, transparent, black 24px) }
}
