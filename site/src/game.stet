// The page's state, and the moves that change it.
import random { Rng }
import storage
import ./rules/cards { Deal }
import ./rules/rounds { Call }
import ./rules/save { Save }
import ./rules/seas

var first_save = Save(random_seed())
live saved = storage.slot("bidding-through-static", @first_save)

pub live sea = @saved.value.sea
pub live station = @saved.value.station(@sea)
pub live book = @station.book

// The round whose result is on the table, if there is one.
pub live played = if @station.unplayed is none { @station.log.last() } else { none }

fn random_seed() -> u64 { Random.bytes(8).load_le64(0) }

fn fresh_deal() -> Deal {
  var rng = random.new(random_seed())
  Deal.shuffled(edit rng)
}

pub fn send(call: Call) {
  var rng = random.new(random_seed())
  (here, waves) = (@sea, seas.roll_waves(edit rng))
  _ = @saved.change(it => it.station(here).send(call, waves))
}

pub fn deal_next() {
  (here, deal) = (@sea, fresh_deal())
  @saved.change(it => it.station(here).deal_next(deal))
}
