.scoreboard { display: flex; flex-wrap: wrap; gap: .4rem 1rem; align-items: center; justify-content: space-between; padding: .6rem 1rem; border-top: 1px solid var(--border); background: var(--card) }
ol { display: grid; flex: 1; grid-template-columns: repeat(10, minmax(0, 1fr)); gap: 3px; margin: 0; padding: 0; list-style: none }
li { display: grid; place-content: center; height: 1.7rem; margin: 0; border-radius: 5px; background: var(--muted); font-size: .8rem }
li.current { box-shadow: inset 0 0 0 1px var(--lamp) }
.total { min-width: 6.5rem; font: 1.15rem var(--font-heading); text-align: end }
.landfall { color: var(--lamp); font: 1.15rem var(--font-heading) }
button { min-height: 2.5rem }

@media (max-width: 36rem) {
  .scoreboard { padding-inline: .7rem }
  ol { flex-basis: 100%; order: 1 }
  li { font-size: .7rem }
}
