.play { display: grid; grid-template-columns: minmax(0, 1fr) 25rem; gap: 1rem; outline: none }
.sea { display: flex; flex-direction: column; overflow: hidden; border: 1px solid var(--border); border-radius: 14px; background: #0b2132 }
.hands { display: grid; flex: 1; grid-template-columns: 1fr 1fr; gap: .8rem 2rem; padding: 0 1rem 1rem }
.partners h3 { text-align: end }
.waiting { align-items: center; justify-content: center; min-height: 24rem; color: var(--muted-foreground) }

/* A long codebook scrolls, so that the cards stay in view. */
@media (min-width: 62.01rem) {
  .play > :global(.radio) { contain: size; min-height: 30rem }
}

@media (max-width: 62rem) {
  .play { grid-template-columns: minmax(0, 1fr) }

  /* The cards and the score take up to 12.5rem, and the list gets what's left of the window. */
  .play > :global(.radio) { max-height: clamp(20rem, 100svh - var(--warnings) - 12.5rem, 34rem) }
}

@media (max-width: 36rem) {
  .hands { grid-template-columns: 1fr; padding-inline: .7rem }
  .partners h3 { text-align: start }
  .face-down { display: none }
}
