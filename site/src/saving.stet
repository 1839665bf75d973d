// Keeps the game in the browser. Other files can only change what's there.
import page
import storage
import ./game
import ./rules/save { Save }

const storage_key = "bidding-through-static"

var first_save = Save(game.random_seed())
var area = move_to_safest_area()
live saved = storage.slot(storage_key, @first_save, area: @area, on.outside_change: game.catch_up())

pub live current = @saved.value
pub live is_unreadable = @saved.is_unreadable

// The move is made on the newest game, which this tab may not have shown yet.
pub fn change<R: Owned>(move: pure fn(edit Save) -> R) -> R { @saved.change(move) }

// Only :unsent outlasts a crash. Earlier versions of the page saved in :local, and a game stays
// there for as long as there's no room to copy it.
fn move_to_safest_area() -> page.StorageArea {
  text = Storage.get(:local, storage_key) else return :unsent
  if Storage.get(:unsent, storage_key) is not none { return :unsent }
  if not Storage.set(:unsent, storage_key, text) { return :local }
  _ = Storage.set(:local, storage_key, none)
  :unsent
}

// A hand that's been seen has to be played, so a new game is saved before its first move.
task save_new_game {
  if @saved.found is none and not @saved.is_unreadable { @saved.set(@first_save) }
}
