section { display: grid; gap: 6px }
header { display: flex; align-items: center; justify-content: space-between; gap: 12px }
h2 { display: flex; align-items: center; gap: 7px }
select { width: 160px }
.compare { border-top: 1px solid var(--line); padding-top: 12px }
.warning { color: var(--early) }
