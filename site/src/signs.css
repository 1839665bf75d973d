.marks { position: relative; display: inline-flex; flex: none; vertical-align: middle }
.mark { fill: var(--lamp) }
.flipped { fill: var(--flipped) }
.ripple { fill: none; stroke: var(--flipped); stroke-width: 1.2 }

.meaning { display: inline-flex; gap: .55rem; align-items: center; text-align: start; line-height: 1.2; vertical-align: middle }
.title { font-weight: 500 }
small { display: block; color: var(--muted-foreground); font-size: .76rem; font-weight: 400 }

.emblem { --tone: #dbe6ee; display: inline-grid; flex: none; place-items: center; width: 1.6rem; height: 1.6rem; border-radius: 50%; color: var(--tone); background: #ffffff14 }
.emblem :global(svg) { width: 60%; height: 60%; fill: currentColor }
.emblem:is([data-description$=hearts], [data-description$=diamonds], [data-description$=red]) { --tone: #ff8f8f }
.emblem[data-description$=high] { --tone: var(--lamp) }
.emblem[data-description$=low] { --tone: #7cc7f0 }
.emblem:is([data-description^=very], [data-description^=nearly]) { color: var(--background); background: var(--tone) }
.emblem[data-description^=no_] :global(svg) { fill: none }
.own { font-size: .7rem; font-weight: 700; line-height: 1; white-space: nowrap }
.suit { font-size: .85rem; font-variant-emoji: text }
.suit:is(.hearts, .diamonds) { color: #ff8f8f }

.points { font-variant-numeric: tabular-nums; font-weight: 600 }

.bar { display: block; height: 6px; border-radius: 3px; background: #ffffff14 }
.bar > span { display: block; height: 100%; border-radius: inherit; background: var(--bar-color, #7cc7f0); transition: width .3s }

.stars, .stars > span { display: inline-flex; gap: 2px; color: #62798f }
.stars :global(svg) { width: .85em; height: .85em }
.earned :global(svg) { color: var(--lamp); fill: currentColor }
