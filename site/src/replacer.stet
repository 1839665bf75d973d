// The menu that replaces a whole code, and the question that it may ask first.
import widgets/dialog
import widgets/menus
import ./game
import ./revisions
import ./rules/replacements { Replacement }
import ./rules/seas { Sea }
import ./saving

// These aren't kept in the editor, which goes when another tab changes sea.
var asked: Replacement? = none
var was_outdated = false

pub view ReplaceMenu() {
  <menus.Menu>
    view label() { "Replace with…" }
    <menus.MenuItem on.click={replace_from(none)}>"The starter code"</menus.MenuItem>
    for sea in Sea.all if sea != game.sea {
      <menus.MenuItem on.click={replace_from(sea)}>"Your code for {sea.title}"</menus.MenuItem>
    }
  </menus.Menu>
}

pub view NothingReplaced() {
  if @was_outdated {
    <p class="alert warning" role="alert">
      "Nothing was replaced, since another tab changed a code or the sea."
    </p>
  }
}

action replace_from(source: Sea?) {
  skip if running

  @was_outdated = false
  replacement = Replacement(saving.current, source)
  if replacement.lines_lost() > 0 {
    @asked = replacement
    is_sure = await dialog.confirm(
      "Replace your code for {game.sea.title}?",
      detail: "{replacement.lines_lost().with_noun("line", "lines")} of your own would go.",
      accept: "Replace",
      is_destructive: true,
    )
    @asked = none
    if not is_sure { return }
  }

  @was_outdated = not revisions.replace_book(replacement)
}

task withdraw_question {
  run while @asked is some(asked) and not asked.is_current_in(saving.current)

  replace_from.stop()
  (@asked, @was_outdated) = (none, true)
}

task forget_refusal {
  restart on game.screen

  @was_outdated = false
}
