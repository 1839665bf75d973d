.toolbar { display: flex; gap: .2rem }
.lines, .unused { outline: none }
.lines :global(ul) { gap: 4px }
.lines :global(li), .fallback { padding: .3rem .4rem; border: 0; border-radius: 9px; background: var(--muted) }
.fallback { margin-top: 4px; padding-inline-start: 2.65rem }
.line { display: grid; flex: 1; grid-template-columns: 1fr auto auto 1.8rem; gap: 0 .6rem; align-items: center }
.described { display: flex; gap: .3rem; align-items: center; justify-content: space-between }
.described > :global(button) { flex: none }
.caution { grid-column: 1 / -1; color: var(--lamp); font-size: .78rem }
.unused { display: grid; grid-template-columns: repeat(auto-fill, minmax(12.5rem, 1fr)); gap: 5px }
.unused button { display: grid; gap: .2rem; align-content: center; justify-content: start; text-align: start; padding: .35rem .5rem; border: 1px dashed #3b566f; border-radius: 9px; cursor: pointer }
.unused button:enabled:hover { background: var(--accent) }
.unused button:disabled { opacity: 1; cursor: not-allowed }
.unused button:disabled > :global(.meaning) { opacity: .5 }

@media (max-width: 38rem) {
  .line { grid-template-columns: auto 1fr 1.8rem; row-gap: .3rem }
  .described { grid-column: 1 / 3 }
  .line > :global(.keys) { grid-area: 2 / 1 }
  .line > button { grid-area: 1 / 3 }
  .usage { grid-area: 2 / 2 / 3 / 4; font-size: .72rem; line-height: 1.1; text-align: end }
  .unused { grid-template-columns: 1fr 1fr }
}
