.storm { display: block; width: 100%; --zenith: #14263f; --horizon: #4f7d96; --water: #27607c; --rain: .2; --pitch: 2deg; --drift: 16s }
.breakers { --zenith: #0f2c36; --horizon: #55958f; --water: #22726f; --rain: .3; --pitch: 4deg; --drift: 9s }
.fog { --zenith: #4a5a68; --horizon: #9aa9b2; --water: #748d9b; --rain: 0; --pitch: 1deg; --drift: 28s }
.rollers { --zenith: #231f4a; --horizon: #b0707a; --water: #434a86; --rain: .12; --pitch: 5deg; --drift: 8s }
.gale { --zenith: #0b101d; --horizon: #414d6c; --water: #243f5e; --rain: .55; --pitch: 8deg; --drift: 4s }

.zenith { stop-color: var(--zenith) }
.horizon { stop-color: var(--horizon) }
.moon { fill: #f7eed5 }
.cloud { fill: color-mix(in srgb, var(--zenith) 75%, black); animation: sway 17s ease-in-out infinite alternate }
.cloud.back { fill: color-mix(in srgb, var(--zenith) 88%, white); opacity: .93; animation-direction: alternate-reverse }
.fog .cloud, .fog .moon, .fog .far { opacity: .35 }
.fog .other { opacity: .6 }
.lightning { fill: none; stroke: #eef3ff; stroke-width: 2.5; opacity: 0 }
.gale .lightning { animation: strike 7s infinite }
.drops { stroke: #dcecf5; stroke-linecap: round }
.rain { opacity: var(--rain); animation: fall .6s linear infinite }

.water { stroke: #dcecf540; stroke-width: 1.5; stroke-linejoin: round; animation: drift var(--drift) linear infinite }
.far { fill: var(--water); animation-duration: calc(var(--drift) * 2.4) }
.middle { fill: color-mix(in srgb, var(--water) 72%, #0b2132); animation-duration: calc(var(--drift) * 1.8); animation-delay: -2s }
.near { fill: color-mix(in srgb, var(--water) 40%, #0b2132); animation-duration: calc(var(--drift) * 1.3); animation-delay: -7s }
.nearest { fill: #0b2132; animation-delay: -.7s }

.boat { --paint: #cf5740; animation: pitch 2.3s ease-in-out infinite alternate }
.boat.other { --paint: #3aa39a; animation-duration: 2.7s; animation-delay: -1s }
.paint { fill: var(--paint) }
.cabin { fill: #e6dfcd }
.roof { fill: #1a2533 }
.window { fill: var(--lamp); stroke: #8a6420 }
.mast, .rail { fill: none; stroke: #e6dfcd; stroke-width: 3.5; stroke-linecap: round }
.rigging { fill: none; stroke: #e6dfcd80 }

.airwave { fill: none; stroke: #fde9b866; stroke-width: 2; stroke-linecap: round; stroke-dasharray: .1 9 9 9 }
.placard > path { fill: #0a141fe0; stroke: #ffffff30 }
.placard text { fill: var(--muted-foreground); font-size: 13px; letter-spacing: 1.5px; text-anchor: middle }

/* Each part of a flight inherits its timing, so the wave peaks just as the mark changes. */
.flying, .leaving, .arriving, .rogue { animation: linear both; animation-delay: inherit; animation-duration: inherit }
.flying { offset-path: path("M150 176Q400 40 650 176"); offset-rotate: 0deg; transform: scale(1.8); animation-name: fly }
.leaving { animation-name: swap }
.arriving { animation-name: swap; animation-direction: reverse }
.rogue { fill: var(--water); stroke: #eef6fa; stroke-width: 4; stroke-linejoin: round; transform-origin: 410px 350px; animation-name: leap; animation-timing-function: ease-in-out }

@keyframes sway { from { translate: -30px } to { translate: 30px } }
@keyframes strike { 0%, 90%, 100% { opacity: 0 } 91% { opacity: 1 } }
@keyframes fall { to { translate: -100px 200px } }
@keyframes drift { to { translate: -400px } }
@keyframes pitch { from { rotate: calc(-1 * var(--pitch)); translate: 0 -3px } to { rotate: var(--pitch); translate: 0 3px } }
@keyframes fly { from { offset-distance: 0%; opacity: 0 } 6%, 94% { opacity: 1 } to { offset-distance: 100%; opacity: 0 } }
@keyframes swap { 0%, 48% { opacity: 1 } 52%, 100% { opacity: 0 } }
@keyframes leap { 0%, 22%, 82%, 100% { scale: 1 0 } 50% { scale: 1 1 } }

@media (prefers-reduced-motion: reduce) {
  .cloud, .water, .boat, .rain, .gale .lightning { animation: none }
  .flight { display: none }
}
