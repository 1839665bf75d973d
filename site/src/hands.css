.hand { display: grid; grid-template-columns: repeat(7, 1fr); gap: 3px; margin: 0; padding: .8rem 0 0; list-style: none }
.hand > * { position: relative; margin: 0; transition: translate .3s, filter .3s }
svg { display: block; width: 100%; filter: drop-shadow(0 2px 3px #0008) }

.face { fill: #1a2533 }
.hearts, .diamonds { fill: #c5312b }
.paper { fill: #f8f2e4 }
.crown { fill: #d9a12e }
text { font: 700 21px var(--font-sans); letter-spacing: -1px }
.back { fill: #24506e }
.trim { fill: none; stroke: #8fb9d1; stroke-width: 1.4; stroke-linecap: round }

.counted { translate: 0 -.5rem }
.idle { filter: brightness(.58) }
