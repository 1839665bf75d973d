// The notice that the hand on the table was dealt under an older code.
import ./game

pub view PendingChanges() {
  if game.station.has_pending_changes() {
    <div class="pending" role="status">
      <p>"Your changes to the code start with the next deal."</p>
    </div>
  }
}
