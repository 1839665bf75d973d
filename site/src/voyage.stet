// The score of the voyage that's under way.
import ./game
import ./play
import ./rules/station { deals_per_voyage, score }
import ./signs { Points, signed }

pub view Scoreboard() {
  live rounds = game.station.voyage()
  live deal_number = @rounds.size + (if game.played is none { 1 } else { 0 })

  // A round whose marks are still crossing isn't given away.
  live shown = if game.transmit.running { @rounds[..@deal_number - 1] } else { @rounds }

  <div class="scoreboard">
    <h3>"Deal {@deal_number} of {deals_per_voyage}"</h3>
    <ol aria-label="Points for each deal">
      for at in 0..deals_per_voyage {
        <li class.current={at + 1 == @deal_number}>
          if @shown.get(at) is some(round) { <Points points={round.points()}/> }
        </li>
      }
    </ol>
    <p class="total">"Score " <Points points={score(@shown)}/></p>
  </div>
}

// The way on from a round's outcome.
pub view Onward() {
  live is_over = game.station.voyage().size == deals_per_voyage

  fn deal_next() {
    game.deal_next()
    play.show_new_hand()
  }

  if @is_over {
    <p class="landfall">{landfall(game.station.scores())}</p>
    <button on.click={game.show(:log)}>"See what the mix-ups cost"</button>
  }
  <button class="primary" autofocus on.click={deal_next()}>
    if @is_over { "Start a new voyage" } else { "Next deal" }
  </button>
}

fn landfall(scores: [Int]) -> Text {
  latest = scores[scores.size - 1]
  arrival = "You make port with {signed(latest)}."
  best = scores[..scores.size - 1].max() else return arrival
  if latest > best {
    "{arrival} That’s your best here."
  } else {
    "{arrival} Your best here is {signed(best)}."
  }
}

expect landfall([40]) == "You make port with +40."
expect landfall([90, 10, -20]) == "You make port with −20. Your best here is +90."
expect landfall([-20, 0]) == "You make port with 0. That’s your best here."
