// The notice that the hand on the table was dealt under an older code.
import ./game
import ./play

pub view PendingChanges() {
  if game.station.has_pending_changes() {
    <div class="pending" role="status">
      <p>"Your changes to the code start with the next deal."</p>
      if game.station.can_deal_again() {
        <button class="small" on.click={deal_again()}>"Deal again with the new code"</button>
      }
    </div>
  }
}

fn deal_again() {
  game.deal_again()
  if game.screen == :play { play.show_new_hand() }
}
