summary { font-weight: 700 }
dl { display: grid; grid-template-columns: repeat(auto-fit, minmax(min(100%, 380px), 1fr)); gap: 12px 28px; margin: 12px 0 4px }
dt { color: var(--foreground); font-weight: 700 }
dd { margin: 2px 0 0; color: #b9c3d4; line-height: 1.5 }
