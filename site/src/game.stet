// The page's state, and the moves of play. Changes to a code are in revisions.stet.
import random { Rng }
import ./revisions
import ./rules/cards { Deal }
import ./rules/rounds { Call }
import ./rules/seas { Sea }
import ./saving

// How long a mark takes to cross the water, and how far behind it the next one follows.
pub const flight_time = 1200ms
pub const mark_gap = 350ms

pub table Screen | title: Str {
  play           | "Play"
  codebook       | "Codebook"
  log            | "Log"
}

pub var screen = Screen.play

pub live sea = saving.current.sea
pub live station = saving.current.station(@sea)
pub live book = @station.book
pub live books = saving.current.stations.map(it => it.book)

// The round whose result is on the table, if there is one.
pub live played = if @station.unplayed is none { @station.log.last() } else { none }

pub fn random_seed() -> u64 { Random.bytes(8).load_le64(0) }

fn fresh_deal() -> Deal {
  var rng = random.new(random_seed())
  Deal.shuffled(edit rng)
}

// The round is saved before its marks set off, so a reload can't take back an unlucky one.
pub action transmit(call: Call) {
  skip if running

  var rng = random.new(random_seed())
  (seen, waves) = (@station.seen(), seas.roll_waves(edit rng))
  if not saving.change(it => it.send(seen, call, waves)) { return }
  await sleep(flight_time + mark_gap * (call.line.pattern.size - 1))
}

pub fn show(next: Screen) { @screen = next }

pub fn sail_to(next: Sea) {
  if next == @sea { return }
  transmit.stop()
  saving.change(it => it.sea = next)
}

// Runs when another tab has saved.
pub fn catch_up() {
  transmit.stop()
  revisions.forget_outdated()
}

pub fn deal_next() {
  (here, deal) = (@sea, fresh_deal())
  saving.change(it => it.deal_next(here, deal))
}

pub fn deal_again() {
  (seen, deal) = (@station.seen(), fresh_deal())
  saving.change(it => it.deal_again(seen, deal))
}

pub fn clear_log(cleared: Sea) {
  deal = fresh_deal()
  transmit.stop()
  saving.change(it => it.clear_log(cleared, deal))
}
