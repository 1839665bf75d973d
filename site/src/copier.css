.copier { display: grid; grid-column: 1 / -1; gap: .3rem; justify-items: start; scroll-margin-bottom: 4rem }
button { color: var(--muted-foreground) }
