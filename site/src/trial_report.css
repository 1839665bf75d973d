.trial > * { transition: opacity .2s }
.stale > :not(header) { opacity: .5 }
header { font-size: 1.4rem }
.rating { margin-inline-end: .2rem; color: var(--lamp); font: 600 2.6rem/1 var(--font-heading) }
.track { fill: #ffffff14 }
.level { fill: var(--lamp); transition: width .4s }
.target { fill: var(--muted-foreground); font-size: 12px; text-anchor: middle }
.target path { stroke: var(--card); stroke-width: 1.5 }
.target .leader { stroke: var(--muted-foreground); stroke-width: .6 }
.reached { fill: var(--lamp) }
.reminder { display: flex; gap: .5rem; align-items: center; width: fit-content; margin: 0 auto; padding: .4rem 1rem; border: 1px solid var(--lamp); border-radius: 2rem; background: var(--background) }

@media (min-width: 72.01rem) {
  .reminder { display: none }
}
