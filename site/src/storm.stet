// The two boats, and the signal that crosses between them. All the movement is in storm.css.
import ./game
import ./rules/patterns { Mark }
import ./rules/rounds { Round }
import ./rules/seas { Sea }
import ./signs { MarkShape }
import ./sound

const width = 800
const height = 400

// Each wavelength divides 400, which is how far the water drifts before its animation repeats.
data Swell { length: Int, height: Int }

table swell(sea: Sea) -> Swell {
  :harbor   => Swell { length: 80, height: 9 }
  :breakers => Swell { length: 100, height: 24 }
  :fog      => Swell { length: 200, height: 8 }
  :rollers  => Swell { length: 400, height: 36 }
  :gale     => Swell { length: 200, height: 42 }
}

pub view Storm(sea: Sea, round: read Round?, is_in_flight: Bool) {
  <svg
    id="storm"
    class="storm {sea.name}"
    viewBox="0 0 {width} {height}"
    role="img"
    aria-label="Two boats in {sea.title}"
  >
    <Sky/>
    <path class="water far" d={water(swell(sea), 262)}/>
    <path class="water middle" d={water(swell(sea), 296)}/>
    <g transform="translate(150 322)"><Boat is_yours={true}/></g>
    <g transform="translate(650 322) scale(-1 1)"><Boat is_yours={false}/></g>
    <path class="airwave" d="M150 176Q400 40 650 176"/>
    if round is some(signal) {
      <g transform="translate(150 104)">
        <Placard label="SENT" marks={signal.sent} sent={signal.sent}/>
      </g>
      if is_in_flight {
        for at, mark in signal.sent key at {
          <FlyingMark position={at} sent={mark} received={signal.received[at]}/>
        }
      } else {
        <g transform="translate(650 104)">
          <Placard label="RECEIVED" marks={signal.received} sent={signal.sent}/>
        </g>
      }
    }
    <path class="water near" d={water(swell(sea), 330)}/>
    <path class="water nearest" d={water(swell(sea), 378)}/>
    <rect class="rain" x="0" y="-200" width={width + 100} height={height + 200} fill="url(#rain)"/>
  </svg>
}

// The outline of a row of waves whose troughs are at `level`.
fn water(waves: Swell, level: Int) -> Text {
  trough = "q{waves.length * 2 / 5} {waves.height * 2} {waves.length} 0"
  "M0 {level - waves.height}{trough.repeat((width + 400) / waves.length)}V{height + 20}H0Z"
}

view Sky() {
  <defs>
    <linearGradient id="sky" x2="0" y2="1">
      <stop class="zenith" offset="0"/>
      <stop class="horizon" offset="0.65"/>
    </linearGradient>
    <radialGradient id="glow">
      <stop offset="0" stop-color="#fde9b8" stop-opacity="0.55"/>
      <stop offset="1" stop-color="#fde9b8" stop-opacity="0"/>
    </radialGradient>
    <pattern id="rain" width="100" height="200" patternUnits="userSpaceOnUse">
      <path
        class="drops"
        d="M20 5l-8 16M72 38l-11 22M44 92l-7 14M93 120l-9 18M16 140l-11 22M60 170l-8 16"
      />
    </pattern>
  </defs>
  <rect width={width} height={height} fill="url(#sky)"/>
  <circle cx="478" cy="66" r="110" fill="url(#glow)"/>
  <circle class="moon" cx="478" cy="66" r="27"/>
  <path class="lightning" d="M318 30l-26 72 24-6-30 74 16-4-18 80"/>
  <path
    class="cloud back"
    d="M-60 0V92q50 34 104 2q56 40 122-4q60 26 104-22q66 14 92-30q56 34 108 6q50 34 104 22q40 48 106 24q56 36 108 0q36 16 72-4V0Z"
  />
  <path
    class="cloud"
    d="M-60 0V40q60 36 126 6q64 30 124-8q70 22 118-18q80 18 130-8q70 26 124 6q50 38 116 18q60 34 110 8q40 14 72 0V0Z"
  />
}

// A trawler that faces right, with its waterline at the origin.
view Boat(is_yours: Bool) {
  <g class="boat" class.other={not is_yours}>
    <path class="rigging" d="M-80-30L0-140L88-48M0-140L-44-78"/>
    <path class="mast" d="M0-70V-142M-15-120H15"/>
    <path class="paint" d="M-2-138l-30 5 30 8Z"/>
    <circle cy="-146" r="30" fill="url(#glow)"/>
    <circle class="window" cy="-146" r="4.5"/>
    <path class="paint" d="M-48-30l3-50h15l2 50Z"/>
    <path class="cabin" d="M-24-26V-72H32l7 46Z"/>
    <rect class="roof" x="-29" y="-77" width="68" height="6" rx="2"/>
    <path class="window" d="M-16-64h12v14h-12ZM1-64h12v14H1ZM18-64h10l2 14H18Z"/>
    <path class="paint" d="M-84-34Q10-22 94-52Q82-4 56 22H-66Q-82 0-84-34Z"/>
    <path class="rail" d="M-84-34Q10-22 94-52"/>
    <circle class="rail" cx="-48" cy="-15" r="6"/>
  </g>
}

view FlyingMark(position: Int, sent: Mark, received: Mark) {
  task beep_halfway {
    await sleep(game.mark_gap * position + game.flight_time / 2)
    sound.beep(received, is_flipped: received != sent)
  }

  <g
    class="flight"
    style.animation-delay="{(game.mark_gap * position).ms()}ms"
    style.animation-duration="{game.flight_time.ms()}ms"
  >
    if received != sent {
      <path
        class="rogue"
        d="M300 350C380 310 420 220 412 170C408 146 386 140 368 156C364 112 410 90 442 120C486 164 452 290 530 350Z"
      />
    }
    <g class="flying">
      <circle r="20" fill="url(#glow)"/>
      <g class="leaving"><MarkShape mark={sent} is_flipped={false}/></g>
      <g class="arriving"><MarkShape mark={received} is_flipped={received != sent}/></g>
    </g>
  </g>
}

view Placard(label: Str, marks: [Mark], sent: [Mark]) {
  <g class="placard">
    <path d="M-74-34H74q10 0 10 10V22q0 10-10 10H10L0 44-10 32H-74q-10 0-10-10V-24q0-10 10-10Z"/>
    <text y="-13">{label}</text>
    for at, mark in marks key at {
      <g transform="translate({36 * at - 18 * (marks.size - 1)} 9) scale(1.5)">
        <MarkShape mark={mark} is_flipped={mark != sent[at]}/>
      </g>
    }
  </g>
}
