.target { display: grid; grid-template-columns: 76px minmax(0, 1fr); align-items: center; gap: 6px; font-size: 13px; font-weight: 400 }
.answer { display: grid; justify-items: start; gap: 6px; border-radius: 8px; padding: 10px 12px; background: #1a202d }
h3 { display: flex; align-items: center; gap: 7px; width: 100%; margin: 0; font-size: 14px; font-weight: 400 }
b { margin-inline-start: auto; font-size: 26px; line-height: 1.1 }
.answer p { margin: 0; color: #b9c3d4; font-size: 13px; line-height: 1.4 }
