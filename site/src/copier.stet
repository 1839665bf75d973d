// The button that copies a line for the other suits, and the reasons that it can't.
import icons { Icon }
import page
import ./game
import ./reasons
import ./revisions
import ./rules/copies { add_copies, copies_of }
import ./rules/descriptions { Own }
import ./writer

pub view Copier(original: Own) {
  var was_refused = false
  var id = page.uuid()
  live obstacles = if @was_refused { copies.obstacles(game.book, original) } else { [] }

  // Once the way is clear the refusal is over, and a later change doesn't bring it back.
  task forget_refusal {
    run while @was_refused and @obstacles.is_empty()

    @was_refused = false
  }

  fn copy_line() {
    @was_refused = not copies.obstacles(game.book, original).is_empty()
    if @was_refused { return Window.scroll_into_view("copier-{@id}") }
    revisions.revise(book => add_copies(edit book, original))
    writer.focus_line(:own(copies_of(original)[0]))
  }

  <div class="copier" id="copier-{@id}">
    // The second half of a double click would be refused, just after the first had made the copies.
    <button
      class="ghost small"
      aria-label="Copy for other suits: {original.name}"
      on.click={if event.click_count <= 1 { copy_line() }}
    >
      <Icon name={icons.copy_plus}/>"Copy for other suits"
    </button>
    if not @obstacles.is_empty() {
      <p class="alert danger" role="alert">
        "Nothing was copied. {@obstacles.map(reasons.for_obstacle).join(" ")}"
      </p>
    }
  </div>
}
