// What came of a signal.
import ./rules/rounds { Round }
import ./signs { Bar, Marks, Meaning, Points, signed }

pub view Outcome(round: Round, children: view()) {
  <section class="panel outcome">
    <header role="status">
      <div>
        <h2>{headline(round)}</h2>
        <p class="note verdict">{verdict(round)}</p>
      </div>
      <span class="score"><Points points={round.points()}/></span>
    </header>
    <div class="tape">
      <div class="sent"><h3>"Sent"</h3><Marks pattern={round.sent}/></div>
      <div class="received">
        <h3>"Received"</h3><Marks pattern={round.received} sent={round.sent}/>
      </div>
      <p class="note">"You meant “{round.meant.title()}”."</p>
    </div>
    <Readings round={round}/>
    <p class="blame" class.loss={round.cost() > 0}>{blame(round)}</p>
    <footer>children()</footer>
  </section>
}

view Readings(round: Round) {
  <h3>"Your partner’s best guesses"</h3>
  if round.decision.readings.is_empty() {
    <p class="note">"None. No hand that you could hold has a first fit of that length."</p>
  }
  <ul class="readings">
    for reading in round.decision.readings {
      <li>
        <Meaning description={reading.description}/>
        <Bar percent={reading.percent}/>
        <span class="number">"{reading.percent}%"</span>
      </li>
    }
  </ul>
}

fn headline(round: Round) -> Text {
  wager = round.decision.wager
  if wager is :pass { "Partner passes" } else { "Partner wagers {wager.title()}" }
}

fn verdict(round: Round) -> Text {
  :bet(bet) = round.decision.wager else return "No wager looked worth the risk."
  doubled = if round.is_doubled { " You doubled." } else { "" }
  "Together you hold {round.deal.combined(bet.group)}.{doubled}"
}

// A cost may come of a flip, of an unclear code or of both, so this doesn't say which.
fn blame(round: Round) -> Text {
  is_same = round.understood_wager == round.decision.wager
  if is_same and not round.is_garbled() { return "Every mark got through." }
  premise = if round.counts_only_flips and round.is_garbled() {
    "On a clear signal"
  } else {
    "If you’d been understood"
  }

  if is_same { return "{premise}, your partner would have done the same." }
  instead = match round.understood_wager {
    :pass => "passed"
    :bet(_) => "wagered {round.understood_wager.title()}"
  }

  points = signed(round.understood_points())
  "{damage(round.cost())} {premise}, your partner would have {instead}, for {points}."
}

fn damage(cost: Int) -> Text {
  if cost > 0 { return "The mix-up cost you {cost}." }
  if cost < 0 { "A lucky mix-up gained you {-cost}." } else { "You’re no worse off." }
}
