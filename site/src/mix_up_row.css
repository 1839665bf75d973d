li { --bar-color: var(--flipped); display: grid; grid-template-columns: auto 1fr auto; gap: .2rem .7rem; align-items: center; margin: 0 }
.emblems { display: flex; gap: .15rem; align-items: center; color: var(--muted-foreground) }
.doubt { width: 1.6rem; font-weight: 700; text-align: center }
.story { line-height: 1.25 }
.cost { font-variant-numeric: tabular-nums; white-space: nowrap }
.share { grid-column: 1 / -1 }
.remark { margin-inline-start: .6rem }
