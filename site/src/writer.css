.writer { display: grid; grid-template-columns: minmax(0, 1fr); gap: .8rem }
.conditions { display: grid; gap: .5rem; outline: none }
.conditions > button { justify-self: start }
.condition { display: grid; grid-template-columns: 8rem minmax(0, 1fr) auto auto; gap: .2rem .6rem; align-items: center }
.range { font-variant-numeric: tabular-nums; white-space: nowrap }
.preview { padding: .6rem .8rem; border-radius: 9px; background: var(--background) }
.words { color: var(--lamp) }
.example { display: grid; align-items: center; max-width: 21rem; aspect-ratio: 4 }
footer { display: flex; flex-wrap: wrap; gap: .5rem; justify-content: end; margin: 0 }
.alert { flex-basis: 100% }

@media (max-width: 30rem) {
  .condition { grid-template-columns: minmax(0, 1fr) auto auto }
  .condition > :global([role=group]) { grid-area: 2 / 1 / 3 / -1 }
}
