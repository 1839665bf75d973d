.keys { display: grid; grid-template-columns: repeat(4, 2rem) repeat(2, 1.7rem); gap: 2px; align-items: center; padding: 2px; border-radius: 8px; background: var(--background) }
button { width: 100%; min-width: 0; height: 2rem; min-height: 0; padding: 0 }
.key { border-radius: 6px; background: var(--accent); cursor: pointer }
.key:hover { background: #33516e }
.key svg { display: block; width: 100%; height: 100% }
.shorten { grid-column: 5 }
