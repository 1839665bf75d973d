.panel > header { flex-wrap: nowrap }
.score { font: 2.1rem var(--font-heading) }
.tape { display: grid; grid-template-columns: 1fr 1fr; gap: .2rem; padding: .6rem .8rem; border-radius: 9px; background: var(--background) }
.tape p { grid-column: 1 / -1 }
.readings { display: grid; gap: .35rem; margin: 0; padding: 0; list-style: none }
.readings li { display: grid; grid-template-columns: 12rem 1fr 2.6rem; gap: .4rem; align-items: center; margin: 0 }
.number { text-align: end }
footer { display: grid; gap: .5rem; margin-top: auto }
