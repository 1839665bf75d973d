.rules { display: grid; gap: .7rem }
h2 { outline: none }
ol { display: grid; gap: .4rem; margin: 0; padding-inline-start: 1.2rem }
li { margin: 0 }
.prizes { display: grid; grid-template-columns: repeat(3, 1fr); gap: 4px; margin: 0; padding: 0; list-style: none }
.prizes li { display: grid; padding: .4rem; border-radius: 8px; background: var(--background); text-align: center }
