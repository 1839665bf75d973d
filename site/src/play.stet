// The card table: both hands, and beside them the radio or the last signal's outcome.
import ./game
import ./hands { HiddenHand, OpenHand }
import ./outcome { Outcome }
import ./radio { Radio }
import ./rules/cards { Deal, Group }
import ./rules/wagers { Wager }

pub view Play() {
  live deal = game.station.unplayed else game.played?.deal

  <div class="play">
    <div class="sea">
      if @deal is some(deal) { <Hands deal={deal} wager={game.played?.decision.wager}/> }
    </div>
    if game.station.unplayed is some(unplayed) {
      <Radio hand={unplayed.yours} key={game.sea}/>
    } else if game.played is some(round) {
      <Outcome round={round}>
        <button class="primary" on.click={game.deal_next()}>"Next deal"</button>
      </Outcome>
    }
  </div>
}

// The partner's cards stay face down until it has chosen a wager.
view Hands(deal: Deal, wager: Wager?) {
  live counted: Group? = if wager is some(:bet(bet)) { bet.group } else { none }

  <div class="hands">
    <div class="yours">
      <h3>"Your hand"</h3>
      <OpenHand label="Your hand" hand={deal.yours} counted={@counted}/>
    </div>
    <div class="partners">
      <h3>"Partner’s hand"</h3>
      if wager is none {
        <HiddenHand label="Partner’s hand"/>
      } else {
        <OpenHand label="Partner’s hand" hand={deal.partners} counted={@counted}/>
      }
    </div>
  </div>
}
