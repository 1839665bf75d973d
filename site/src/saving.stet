// Keeps the game in the browser. Other files can only change what's there.
import json
import page
import storage
import ./game
import ./rules/save { Save }

const storage_key = "bidding-through-static"

var first_save = Save(game.random_seed())
var area = move_to_safest_area()
live is_moved = @area == :unsent

// The game may move while the page is open, and a slot can't, so each area has one.
live saved = storage.slot(
  storage_key,
  @first_save,
  area: :unsent,
  shows_notice: false,
  on.outside_change: game.catch_up(),
)

live unmoved = storage.slot(
  storage_key,
  @first_save,
  area: :local,
  shows_notice: false,
  on.outside_change: if not @is_moved { game.catch_up() },
)

live other_tabs = storage.watch(storage_key, on.outside_change: give_way())

// While there are unsaved changes, this is the stored text that they were made to.
var changed_from: Text? = none

pub live current = if @is_moved { @saved.value } else { @unmoved.value }
pub live is_unreadable = if @is_moved { @saved.is_unreadable } else { @unmoved.is_unreadable }
pub live has_unsaved_changes = if @is_moved { @saved.has_failed } else { @unmoved.has_failed }
pub var has_lost_changes = false

// The move is made on the newest game, which this tab may not have shown yet.
pub fn change<R: Owned>(move: pure fn(edit Save) -> R) -> R {
  give_way()

  // If the save has been erased, there's nobody's work to keep, but the slot has to be told so.
  if @changed_from is not none and stored_text() is none { replace_with(@current) }
  outcome = if @is_moved { @saved.change(move) } else { @unmoved.change(move) }
  note_failure()
  outcome
}

pub fn accept_loss() { @has_lost_changes = false }

// Takes what another tab has saved, in the two cases where a slot doesn't do that by itself.
fn give_way() {
  was_holding = @has_unsaved_changes
  if not @is_moved and Storage.get(:unsent, storage_key) is not none {
    (@area, @changed_from) = (:unsent, none)
    @saved.read_again()
  } else if was_holding and stored_text() is some(text) and text != @changed_from {
    // A slot whose save has failed ignores other tabs, and won't save over them, until it's set.
    // Setting it to the game that's stored writes nothing, so that needs no room.
    replace_with(json.try_decode<Save>(text) else return)
  } else {
    return
  }

  if was_holding { @has_lost_changes = true }
  game.catch_up()
}

fn replace_with(whole: Save) {
  if @is_moved { @saved.set(whole) } else { @unmoved.set(whole) }
  note_failure()
}

fn note_failure() {
  @changed_from = if @has_unsaved_changes { stored_text() } else { none }
}

fn stored_text() -> Text? { Storage.get(@area, storage_key) }

// Only :unsent outlasts a crash. Earlier versions of the page saved in :local, and a game stays
// there for as long as there's no room to copy it.
fn move_to_safest_area() -> page.StorageArea {
  text = Storage.get(:local, storage_key) else return :unsent
  if Storage.get(:unsent, storage_key) is not none { return :unsent }
  if not Storage.set(:unsent, storage_key, text) { return :local }
  _ = Storage.set(:local, storage_key, none)
  :unsent
}

// A hand that's been seen has to be played, so a new game is saved before its first move.
task save_new_game {
  if stored_text() is none { replace_with(@first_save) }
}
