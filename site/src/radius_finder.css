.answer { display: grid; justify-items: start; gap: 6px; border-radius: 8px; padding: 10px 12px; background: #1a202d }
h3 { display: flex; align-items: center; gap: 7px; width: 100%; margin: 0; font-size: 14px; font-weight: 400 }
b { margin-inline-start: auto; font-size: 26px; line-height: 1.1 }
.answer p { margin: 0; color: #b9c3d4; font-size: 13px; line-height: 1.4 }
