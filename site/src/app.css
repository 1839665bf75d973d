main { display: grid; grid-template-columns: minmax(0, 1fr); gap: .8rem; max-width: 80rem; margin: 0 auto; padding: 1rem clamp(.6rem, 2vw, 1.5rem) 2rem }
header { display: flex; flex-wrap: wrap; gap: .5rem 1rem; align-items: center; justify-content: space-between }
h1 { font-size: clamp(1.5rem, 4vw, 2rem); color: var(--lamp) }
.bridge { display: flex; flex-wrap: wrap; gap: .5rem 1rem; align-items: center }
.forecast { display: flex; flex: 1 1 18rem; gap: .5rem; align-items: center; justify-content: end }
.forecast :global(svg) { flex: none; color: var(--lamp) }
.tools { display: flex; gap: .3rem; margin-inline-start: auto }
.bridge :global([role=tab]) { font-size: 1.05rem }
.screen { display: grid; grid-template-columns: minmax(0, 1fr); gap: 1rem; margin: 0; padding: 0 }
.workbench { display: grid; grid-template-columns: minmax(0, 1fr) 29rem; gap: 1rem; align-items: start }
.pinned { position: sticky; bottom: .5rem; display: grid; gap: .5rem; margin-top: .5rem; outline: none; pointer-events: none }
.pinned > :global(*) { pointer-events: auto }
.instruments { display: grid; grid-template-columns: minmax(0, 1fr); gap: 1rem }

@media (max-width: 72rem) {
  .workbench { grid-template-columns: minmax(0, 1fr) }
}

@media (max-width: 36rem) {
  .forecast { justify-content: start; order: -1 }
}
