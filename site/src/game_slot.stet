// Where in the browser the game is kept. Only :unsent outlasts a crash. Earlier versions of the
// page saved in :local, and a game stays there for as long as there's no room to copy it.
import page
import storage
import ./rules/save { Save }

pub const storage_key = "bidding-through-static"

// Whether what's stored can't be read, and whether the latest save failed.
pub data Status { is_unreadable: Bool, has_failed: Bool }

// Works as one `storage.slot` that can follow the game from :local to :unsent. A real slot can't
// change its area, so there's one for each.
pub helper game_slot(first_save: Save, on.outside_change) {
  var area = move_to_safest_area()

  live unsent = storage.slot(
    storage_key,
    first_save,
    area: :unsent,
    shows_notice: false,
    on.outside_change: on.outside_change(),
  )

  live local = storage.slot(
    storage_key,
    first_save,
    area: :local,
    shows_notice: false,
    on.outside_change: if @area == :local { on.outside_change() },
  )

  pub live status = if @area == :local { status_of(@local) } else { status_of(@unsent) }

  // This is kept out of `status`, which every move reads, since reading a long log takes time.
  pub fn game() -> Save {
    if @area == :local { @local.value } else { @unsent.value }
  }

  pub fn change<R: Owned>(move: pure fn(edit Save) -> R) -> R {
    if @area == :local { @local.change(move) } else { @unsent.change(move) }
  }

  pub fn set(whole: Save) {
    if @area == :local { @local.set(whole) } else { @unsent.set(whole) }
  }

  pub fn stored_text() -> Text? { Storage.get(@area, storage_key) }

  // Whether another tab has moved the game that this one had no room to move.
  pub fn is_left_behind() -> Bool {
    @area == :local and Storage.get(:unsent, storage_key) is not none
  }

  pub fn follow_move() {
    @area = :unsent
    @unsent.read_again()
  }
}

fn status_of(slot: storage.slot<Save>) -> Status {
  Status { is_unreadable: slot.is_unreadable, has_failed: slot.has_failed }
}

fn move_to_safest_area() -> page.StorageArea {
  text = Storage.get(:local, storage_key) else return :unsent
  if Storage.get(:unsent, storage_key) is not none { return :unsent }
  if not Storage.set(:unsent, storage_key, text) { return :local }
  _ = Storage.set(:local, storage_key, none)
  :unsent
}
