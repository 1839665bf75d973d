// The page's state, and the moves that change it.
import page
import random { Rng }
import storage
import extra/undo
import ./rules/cards { Deal }
import ./rules/codebook { Codebook }
import ./rules/rounds { Call }
import ./rules/save { Save }
import ./rules/seas { Sea }

// How long a mark takes to cross the water, and how far behind it the next one follows.
pub const flight_time = 1200ms
pub const mark_gap = 350ms

const storage_key = "bidding-through-static"

pub table Screen | title: Str {
  play           | "Play"
  codebook       | "Codebook"
  log            | "Log"
}

pub var screen = Screen.play

// A codebook as this tab last left it, and the versions that Undo and Redo lead to from there.
data Revisions { book: Codebook, history: undo.History<Codebook> }

var revisions = Map<Sea, Revisions>()
pub live history = @revisions.get(@sea)?.history else undo.History<Codebook>.new()

var first_save = Save(random_seed())
var area = move_to_safest_area()
live saved = storage.slot(storage_key, @first_save, area: @area, on.outside_change: catch_up())

pub live is_save_unreadable = @saved.is_unreadable
pub live sea = @saved.value.sea
pub live station = @saved.value.station(@sea)
pub live book = @station.book
pub live books = @saved.value.stations.map(it => it.book)

// The round whose result is on the table, if there is one.
pub live played = if @station.unplayed is none { @station.log.last() } else { none }

// Only :unsent outlasts a crash. Earlier versions of the page saved in :local, and a game stays
// there for as long as there's no room to copy it.
fn move_to_safest_area() -> page.StorageArea {
  text = Storage.get(:local, storage_key) else return :unsent
  if Storage.get(:unsent, storage_key) is not none { return :unsent }
  if not Storage.set(:unsent, storage_key, text) { return :local }
  _ = Storage.set(:local, storage_key, none)
  :unsent
}

// A hand that's been seen has to be played, so a new game is saved before its first move.
task save_new_game {
  if @saved.found is none and not @saved.is_unreadable { @saved.set(@first_save) }
}

fn random_seed() -> u64 { Random.bytes(8).load_le64(0) }

fn fresh_deal() -> Deal {
  var rng = random.new(random_seed())
  Deal.shuffled(edit rng)
}

// The round is saved before its marks set off, so a reload can't take back an unlucky one.
pub action transmit(call: Call) {
  skip if running

  var rng = random.new(random_seed())
  (seen, waves) = (@station.seen(), seas.roll_waves(edit rng))
  if not @saved.change(it => it.send(seen, call, waves)) { return }
  await sleep(flight_time + mark_gap * (call.line.pattern.size - 1))
}

pub fn show(next: Screen) { @screen = next }

pub fn sail_to(next: Sea) {
  if next == @sea { return }
  transmit.stop()
  @saved.change(it => it.sea = next)
}

fn catch_up() {
  transmit.stop()

  // Where another tab has changed the code, Undo would erase its work.
  @revisions.retain((revised, kept) => kept.book == @saved.value.station(revised).book)
}

pub fn deal_next() {
  (here, deal) = (@sea, fresh_deal())
  @saved.change(it => it.deal_next(here, deal))
}

pub fn clear_log(cleared: Sea) {
  deal = fresh_deal()
  transmit.stop()
  @saved.change(it => it.clear_log(cleared, deal))
}

pub fn revise(change: fn(edit Codebook)) {
  keep(draft => draft.history.change(edit draft.book, change))
}

pub fn copy_book_from(other: Sea) { revise(draft => draft = @saved.value.station(other).book) }

pub fn undo_revision() { keep(draft => draft.history.undo(edit draft.book)) }
pub fn redo_revision() { keep(draft => draft.history.redo(edit draft.book)) }

fn keep(step: fn(edit Revisions)) {
  var draft = Revisions { book: @book, history: @history }
  step(edit draft)
  (seen, revised) = (@station.seen(), draft.book)
  if revised == seen.book { return }
  if @saved.change(it => it.revise(seen, revised)) { @revisions[seen.sea] = draft }
}
