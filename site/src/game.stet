// The page's state, and the moves that change it.
import random { Rng }
import storage
import extra/undo
import ./rules/cards { Deal }
import ./rules/codebook { Codebook }
import ./rules/rounds { Call }
import ./rules/save { Save }
import ./rules/seas { Sea }

// How long a mark takes to cross the water, and how far behind it the next one follows.
pub const flight_time = 1200ms
pub const mark_gap = 350ms

pub table Screen | title: Str {
  play           | "Play"
  codebook       | "Codebook"
  log            | "Log"
}

pub var screen = Screen.play

// The earlier versions of this sea's codebook.
pub var history = undo.History<Codebook>.new()

var first_save = Save(random_seed())
live saved = storage.slot("bidding-through-static", @first_save, on.outside_change: leave_station())

pub live sea = @saved.value.sea
pub live station = @saved.value.station(@sea)
pub live book = @station.book
pub live books = @saved.value.stations.map(it => it.book)

// The round whose result is on the table, if there is one.
pub live played = if @station.unplayed is none { @station.log.last() } else { none }

fn random_seed() -> u64 { Random.bytes(8).load_le64(0) }

fn fresh_deal() -> Deal {
  var rng = random.new(random_seed())
  Deal.shuffled(edit rng)
}

// The round is saved before its marks set off, so a reload can't take back an unlucky one.
pub action transmit(call: Call) {
  skip if running

  var rng = random.new(random_seed())
  (seen, waves) = (@station.seen(), seas.roll_waves(edit rng))
  if not @saved.change(it => it.send(seen, call, waves)) { return }
  await sleep(flight_time + mark_gap * (call.line.pattern.size - 1))
}

pub fn show(next: Screen) { @screen = next }

pub fn sail_to(next: Sea) {
  if next == @sea { return }
  leave_station()
  @saved.change(it => it.sea = next)
}

// Drops what only made sense for the station as this tab last saw it.
fn leave_station() {
  transmit.stop()
  @history.clear()
}

pub fn deal_next() {
  (here, deal) = (@sea, fresh_deal())
  @saved.change(it => it.deal_next(here, deal))
}

pub fn clear_log(cleared: Sea) {
  deal = fresh_deal()
  transmit.stop()
  @saved.change(it => it.clear_log(cleared, deal))
}

pub fn revise(change: fn(edit Codebook)) {
  var draft = copy @book
  change(edit draft)
  if draft == @book { return }
  @history.record(@book)
  keep(draft)
}

pub fn copy_book_from(other: Sea) { revise(draft => draft = @saved.value.station(other).book) }

pub fn undo_revision() {
  var draft = copy @book
  if @history.undo(edit draft) { keep(draft) }
}

pub fn redo_revision() {
  var draft = copy @book
  if @history.redo(edit draft) { keep(draft) }
}

fn keep(draft: Codebook) {
  seen = @station.seen()
  if not @saved.change(it => it.revise(seen, draft)) { @history.clear() }
}
