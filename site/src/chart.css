.waters { display: grid; grid-template-columns: repeat(4, minmax(0, 1fr)); gap: 3px }
button { position: relative; display: grid; place-content: center; place-items: center; min-height: 3.2rem; padding: 0 2px 3px; border: 1px solid var(--border); border-radius: 8px; cursor: pointer; transition: background-color .25s }
button:hover { border-color: var(--muted-foreground) }
button[aria-pressed=true] { border-color: var(--lamp) }
button :global(.marks svg) { width: auto; height: 16px }
.holders { display: flex; flex-wrap: wrap; gap: 3px; align-items: center; justify-content: center; font-size: .8rem }
