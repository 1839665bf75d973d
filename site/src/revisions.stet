// Every way to change a code, and each sea's Undo and Redo.
import extra/undo { History }
import ./game
import ./rules/codebook { Codebook }
import ./rules/drafts { Draft }
import ./rules/replacements { Replacement }
import ./rules/save { Save }
import ./rules/seas { Sea }
import ./saving

// A code as this tab last left it, and the versions that Undo and Redo lead to from there.
data Versions { book: Codebook, history: History<Codebook> }

var kept = Map<Sea, Versions>()
live on_screen = versions_from(game.sea, game.book)
pub live can_undo = @on_screen.history.can_undo()
pub live can_redo = @on_screen.history.can_redo()

// Once another tab has changed the code, Undo would erase its work.
fn Versions.is_outdated_by(self, newest: Codebook) -> Bool { newest != @book }

fn versions_from(sea: Sea, book: Codebook) -> Versions {
  if @kept.get(sea) is some(versions) and not versions.is_outdated_by(book) { return versions }
  Versions { book, history: History<Codebook>.new() }
}

// What's outdated stays gone, even if another tab later changes the code back.
pub fn forget_outdated() {
  @kept.retain((sea, versions) => not versions.is_outdated_by(saving.current.station(sea).book))
}

// Edits the code that's on the screen. The edit is dropped if another tab has changed that code.
pub fn revise(change: fn(edit Codebook)) {
  seen = game.station.seen()
  var edited = copy seen.book
  change(edit edited)
  if edited != seen.book { _ = make_and_record(seen.sea, it => it.revise(seen, edited)) }
}

// Returns false if another tab has changed what the replacement was chosen for.
pub fn replace_book(replacement: Replacement) -> Bool {
  make_and_record(replacement.seen.sea, it => replacement.make_in(edit it))
}

// A draft is checked against the newest code, even if this tab hasn't heard of it. Returns false if
// it's refused.
pub fn save_draft(draft: Draft) -> Bool {
  make_and_record(draft.sea, it => draft.save_in(edit it) is none)
}

// Returns the move's own answer. It's one revision if it changes this sea's code, and else none.
fn make_and_record(sea: Sea, move: pure fn(edit Save) -> Bool) -> Bool {
  (before, is_accepted, after) = saving.change(it => {
    newest = copy it.station(sea).book
    (newest, move(edit it), it.station(sea).book)
  })

  if after != before {
    var history = versions_from(sea, before).history
    history.record(before)
    @kept[sea] = Versions { book: after, history }
  }

  is_accepted
}

pub fn undo() {
  retrace(versions => versions.history.undo(edit versions.book))
}

pub fn redo() {
  retrace(versions => versions.history.redo(edit versions.book))
}

// Goes to a version that's already recorded, unless `step` finds none.
fn retrace(step: fn(edit Versions) -> Bool) {
  seen = game.station.seen()
  var versions = copy @on_screen
  if not step(edit versions) { return }
  if saving.change(it => it.revise(seen, versions.book)) { @kept[seen.sea] = versions }
}
