// Keeps the game in the browser. Other files can only change what's there.
import json
import page
import storage
import ./game
import ./rules/save { Save }

const storage_key = "bidding-through-static"

var first_save = Save(game.random_seed())
var area = move_to_safest_area()

live saved = storage.slot(
  storage_key,
  @first_save,
  area: @area,
  shows_notice: false,
  on.outside_change: game.catch_up(),
)

live other_tabs = storage.watch(storage_key, on.outside_change: give_way())

// While there are unsaved changes, this is the stored text that they were made to.
var changed_from: Text? = none

pub live current = @saved.value
pub live is_unreadable = @saved.is_unreadable
pub live has_unsaved_changes = @saved.has_failed
pub var has_lost_changes = false

// The move is made on the newest game, which this tab may not have shown yet.
pub fn change<R: Owned>(move: pure fn(edit Save) -> R) -> R {
  give_way()

  // If the save has been erased, there's nobody's work to keep, but the slot has to be told so.
  if @changed_from is not none and stored_text() is none { replace_with(@current) }
  outcome = @saved.change(move)
  note_failure()
  outcome
}

pub fn accept_loss() { @has_lost_changes = false }

// A slot whose save has failed takes no other tab's game, and won't save over one, until it's set.
// Setting it to the game that's stored writes nothing, so that needs no room.
fn give_way() {
  if not @has_unsaved_changes { return }
  text = stored_text() else return
  if text == @changed_from { return }
  replace_with(json.try_decode<Save>(text) else return)
  @has_lost_changes = true
  game.catch_up()
}

fn replace_with(whole: Save) {
  @saved.set(whole)
  note_failure()
}

fn note_failure() {
  @changed_from = if @has_unsaved_changes { stored_text() } else { none }
}

fn stored_text() -> Text? { Storage.get(@area, storage_key) }

// Only :unsent outlasts a crash. Earlier versions of the page saved in :local, and a game stays
// there for as long as there's no room to copy it.
fn move_to_safest_area() -> page.StorageArea {
  text = Storage.get(:local, storage_key) else return :unsent
  if Storage.get(:unsent, storage_key) is not none { return :unsent }
  if not Storage.set(:unsent, storage_key, text) { return :local }
  _ = Storage.set(:local, storage_key, none)
  :unsent
}

// A hand that's been seen has to be played, so a new game is saved before its first move.
task save_new_game {
  if @saved.found is none and not @saved.is_unreadable { replace_with(@first_save) }
}
