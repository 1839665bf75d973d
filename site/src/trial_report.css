.trial > * { transition: opacity .2s }
.stale > :not(header) { opacity: .5 }
header { font-size: 1.4rem }
.rating { margin-inline-end: .2rem; color: var(--lamp); font: 600 2.6rem/1 var(--font-heading) }
.track { fill: #ffffff14 }
.level { fill: var(--lamp); transition: width .4s }
.target { fill: var(--muted-foreground); font-size: 9px; text-anchor: middle }
.target path { stroke: var(--card); stroke-width: 1.5 }
.reached { fill: var(--lamp) }
