// What the player is told of changes that weren't saved, on every screen.
import ./saving

pub view SaveWarnings() {
  <div class="save-warnings" tabindex="-1">
    if saving.has_unsaved_changes {
      <p role="alert">"Your latest changes aren’t saved. Clearing a log makes room."</p>
    }
    if saving.has_lost_changes {
      <div>
        <p role="alert">"Another tab saved the game, so this tab’s unsaved changes were lost."</p>
        <button class="small" on.click={saving.accept_loss()}>"OK"</button>
      </div>
    }
  </div>
}
