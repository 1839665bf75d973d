// How well the codebook does in this sea.
import ./mix_up_row { MixUpRow }
import ./ratings
import ./rules/seas { Sea }
import ./rules/trials { Trial }
import ./signs { Points, Stars }

const listed_mix_ups = 3

// The gauge has two units to a point, and runs a little past the best rating that's known.
const gauge_width = 360

table hint(sea: Sea) -> Str {
  :harbor   => "Opposites make the dearest mix-ups. Give high and low different lengths, and they can never be confused."
  :breakers => "The third and fourth marks are nearly safe, so tell patterns apart by their endings."
  :fog      => "A dash that arrives was almost surely sent. Give common hands dots, and put each dash in a place of its own."
  :rollers  => "A pattern tends to arrive either whole or with every mark flipped, so never use both it and its opposite."
  :gale     => "Little but length survives. Give each length a family of meanings that call for much the same wager."
}

pub view TrialReport(sea: Sea) {
  <section class="panel trial" class.stale={not ratings.is_current(sea)}>
    <header>
      <h2>"Sea trial"</h2>
      if ratings.is_current(sea) {
        <Stars count={ratings.stars(sea)}/>
      } else {
        <span class="note">"Sailing…"</span>
      }
    </header>
    if ratings.finished.get(sea) is some(trial) {
      <p role="status">
        <b class="rating">"{trial.rating()}"</b>
        " points on an average voyage "
        if ratings.previous.get(sea) is some(before) and before != trial.rating() {
          <Points points={trial.rating() - before}/>
        }
      </p>
      <Gauge sea={sea} rating={trial.rating()}/>
      <p class="note">"An estimate, if you always send the first fit and never double."</p>
      <Leaks trial={trial}/>
    }
    <details key={sea}>
      <summary>"A hint for this sea"</summary><p class="note">{hint(sea)}</p>
    </details>
  </section>
}

// On a narrow screen the report is below the editor, so this keeps the rating in view.
pub view RatingReminder(sea: Sea) {
  trial = ratings.finished.get(sea) else return

  <p class="reminder">
    if ratings.is_current(sea) {
      "Sea trial: {trial.rating()} a voyage"
      <Stars count={ratings.stars(sea)}/>
    } else {
      "Sea trial under way…"
    }
  </p>
}

view Gauge(sea: Sea, rating: Int) {
  live targets = trials.star_targets(sea)

  <svg
    viewBox="0 0 {gauge_width} 50"
    role="img"
    aria-label="Stars at {@targets.map(target => "{target}").join(", ")} points"
  >
    <rect class="track" y="13" width={gauge_width} height="7" rx="3.5"/>
    <rect class="level" y="13" width={min(2 * rating, gauge_width)} height="7" rx="3.5"/>
    for at, target in @targets key target {
      // Targets can be close together, so every other one is written lower.
      drop = 14 * (at % 2)
      <g class="target" class.reached={rating >= target} transform="translate({2 * target} 0)">
        <text y="10">"★"</text>
        <path d="M0 13v7"/>
        <path class="leader" d="M0 21v{drop + 2}"/>
        <text class="figure" y={34 + drop}>"{target}"</text>
      </g>
    }
  </svg>
}

view Leaks(trial: Trial) {
  live costly = trial.costliest()

  <h3>"Costliest mix-ups, in points a voyage"</h3>
  if @costly.is_empty() { <p>"None to speak of. Could your code say more?"</p> }
  <ol class="ranking">
    for (mix_up, cost) in @costly[..min(@costly.size, listed_mix_ups)] key mix_up {
      percent = (100.0 * cost / @costly[0].1).to_int_clamped(0, 100)
      <MixUpRow mix_up={mix_up} cost={cost.to_fixed(1)} percent={percent}/>
    }
  </ol>
}
