.seas { display: grid; grid-template-columns: repeat(5, 1fr); gap: 3px; padding: 3px; border: 1px solid var(--border); border-radius: 12px; background: var(--card) }
button { display: grid; gap: 2px; place-items: center; padding: .4rem .8rem; border-radius: 9px; color: var(--muted-foreground); line-height: 1.15; text-align: center; cursor: pointer }
button:hover { color: var(--foreground) }
button[aria-pressed=true] { color: var(--foreground); background: var(--accent) }

@media (max-width: 62rem) {
  .seas { flex-basis: 100% }
  button { padding-inline: .2rem; font-size: .78rem }
}
