// Keeps the game in the browser. Other files can only change what's there.
//
// While its saves work, the slot keeps this tab in step with the others. Once one fails, the slot
// holds the unsaved changes, ignores other tabs, and won't save over their work until it's set. So
// this file watches them for it.
import json
import storage
import ./game
import ./game_slot { game_slot, storage_key }
import ./rules/save { Save }

var first_save = Save(game.random_seed())
live slot = game_slot(@first_save, on.outside_change: game.catch_up())
live other_tabs = storage.watch(storage_key, on.outside_change: hear_other_tab())

pub live current = @slot.game()
pub live is_unreadable = @slot.status.is_unreadable
pub live has_unsaved_changes = @slot.status.has_failed

// This stays true, through any later saves, until the player has accepted the loss.
pub var has_lost_changes = false

// The text that was stored when a save last failed. It only matters while changes are unsaved.
var text_at_failure: Text? = none

// How this tab's game stands to the one that's stored. These are all the states that it can be in.
type Standing =
  // It has no unsaved changes.
  | in_step
  // It has unsaved changes, and no game that it can read has been saved since. The next move tries
  // to save them, though the slot leaves an unreadable save alone.
  | ahead
  // It has unsaved changes, and the stored text has been erased, so there's nobody's work to keep.
  | erased
  // It has unsaved changes, and another tab has since saved a game, which wins.
  | overtaken(Save)
  // Another tab has moved the game to another area. That wins over any unsaved changes too.
  | left_behind

fn find_standing() -> Standing {
  if @slot.is_left_behind() { return :left_behind }
  if not @has_unsaved_changes { return :in_step }
  stored = @slot.stored_text()
  if stored == @text_at_failure { return :ahead }
  text = stored else return :erased
  :overtaken(json.try_decode<Save>(text) else return :ahead)
}

// The move is made on the newest game, which this tab may not have shown yet.
pub fn change<R: Owned>(move: pure fn(edit Save) -> R) -> R {
  match find_standing() {
    :in_step | :ahead => {}
    :erased => save_whole(@current)
    :overtaken(theirs) => give_way_to(theirs)
    :left_behind => follow_move()
  }

  outcome = @slot.change(move)
  note_any_failure()
  outcome
}

// Only a move tries to save again, so an erased save stays erased until then.
fn hear_other_tab() {
  match find_standing() {
    :in_step | :ahead | :erased => {}
    :overtaken(theirs) => give_way_to(theirs)
    :left_behind => follow_move()
  }
}

// Setting the slot to the game that's stored writes nothing, so this needs no room.
fn give_way_to(theirs: Save) {
  save_whole(theirs)
  @has_lost_changes = true
  game.catch_up()
}

fn follow_move() {
  if @has_unsaved_changes { @has_lost_changes = true }
  @slot.follow_move()
  game.catch_up()
}

pub fn accept_loss() { @has_lost_changes = false }

fn save_whole(whole: Save) {
  @slot.set(whole)
  note_any_failure()
}

fn note_any_failure() {
  if @has_unsaved_changes { @text_at_failure = @slot.stored_text() }
}

// A hand that's been seen has to be played, so a new game is saved before its first move.
task save_new_game {
  if @slot.stored_text() is none { save_whole(@first_save) }
}
