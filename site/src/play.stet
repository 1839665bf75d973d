// The card table: both hands, and beside them the radio or the last signal's outcome.
import ./game
import ./hands { HiddenHand, OpenHand }
import ./outcome { Outcome }
import ./pending_changes { PendingChanges }
import ./radio { Radio }
import ./rules/cards { Deal, Group }
import ./rules/wagers { Wager }
import ./storm { Storm }
import ./voyage { Onward, Scoreboard }

pub view Play() {
  live deal = game.station.unplayed else game.played?.deal
  live wager = if game.transmit.running { none } else { game.played?.decision.wager }

  <PendingChanges/>
  <div class="play" tabindex="-1">
    <div class="sea">
      <Storm sea={game.sea} round={game.played} is_in_flight={game.transmit.running}/>
      if @deal is some(deal) { <Hands deal={deal} wager={@wager}/> }
      <Scoreboard/>
    </div>
    if game.station.unplayed is some(unplayed) {
      <Radio
        hand={unplayed.yours}
        book={game.station.dealt_book()}
        key={(game.sea, unplayed.yours)}
      />
    } else if game.transmit.running {
      <section class="panel waiting"><h2>"Sending…"</h2></section>
    } else if game.played is some(round) {
      <Outcome round={round}><Onward/></Outcome>
    }
  </div>
}

// Follows a deal. The cards are scrolled to last, so they win if the window can't show both.
pub fn show_new_hand() {
  Window.focus("first-fit")
  Window.scroll_into_view("first-fit")
  Window.scroll_into_view("your-hand")
}

// The partner's cards stay face down until it has chosen a wager.
view Hands(deal: Deal, wager: Wager?) {
  live counted: Group? = if wager is some(:bet(bet)) { bet.group } else { none }

  <div class="hands">
    <div class="yours" id="your-hand">
      <h3>"Your hand"</h3>
      <OpenHand label="Your hand" hand={deal.yours} counted={@counted}/>
    </div>
    <div class="partners" class.face-down={wager is none}>
      <h3>"Partner’s hand"</h3>
      if wager is none {
        <HiddenHand label="Partner’s hand"/>
      } else {
        <OpenHand label="Partner’s hand" hand={deal.partners} counted={@counted}/>
      }
    </div>
  </div>
}
