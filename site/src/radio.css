ul { display: grid; gap: 4px; align-content: start; margin: -3px; padding: 3px; list-style: none; overflow-y: auto }
li { margin: 0 }
li button { display: flex; gap: .4rem; align-items: center; width: 100%; padding: .4rem .55rem; border: 1px solid transparent; border-radius: 9px; background: var(--muted); cursor: pointer }
li button > :global(.meaning) { flex: 1 }
li button:hover { background: var(--accent) }
li button.first-fit { border-color: var(--lamp) }
.pattern { display: flex }
footer { margin-top: auto; text-align: center }

/* The list snaps to the first fit as it appears, and is then let go. Unlike scrolling the line into
   view, that moves neither the page nor the place where Tab starts. */
ul { animation: snap .1s }
.first-fit { scroll-snap-align: center }
@keyframes snap { from, to { scroll-snap-type: y mandatory } }
