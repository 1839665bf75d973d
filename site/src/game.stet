// The page's state, and the moves that change it.
import random { Rng }
import extra/undo
import ./rules/cards { Deal }
import ./rules/codebook { Codebook }
import ./rules/drafts { Draft }
import ./rules/replacements { Replacement }
import ./rules/rounds { Call }
import ./rules/seas { Sea }
import ./saving

// How long a mark takes to cross the water, and how far behind it the next one follows.
pub const flight_time = 1200ms
pub const mark_gap = 350ms

pub table Screen | title: Str {
  play           | "Play"
  codebook       | "Codebook"
  log            | "Log"
}

pub var screen = Screen.play

// A codebook as this tab last left it, and the versions that Undo and Redo lead to from there.
data Revisions { book: Codebook, history: undo.History<Codebook> }

var revisions = Map<Sea, Revisions>()
pub live history = @revisions.get(@sea)?.history else undo.History<Codebook>.new()

pub live sea = saving.current.sea
pub live station = saving.current.station(@sea)
pub live book = @station.book
pub live books = saving.current.stations.map(it => it.book)

// The round whose result is on the table, if there is one.
pub live played = if @station.unplayed is none { @station.log.last() } else { none }

pub fn random_seed() -> u64 { Random.bytes(8).load_le64(0) }

fn fresh_deal() -> Deal {
  var rng = random.new(random_seed())
  Deal.shuffled(edit rng)
}

// The round is saved before its marks set off, so a reload can't take back an unlucky one.
pub action transmit(call: Call) {
  skip if running

  var rng = random.new(random_seed())
  (seen, waves) = (@station.seen(), seas.roll_waves(edit rng))
  if not saving.change(it => it.send(seen, call, waves)) { return }
  await sleep(flight_time + mark_gap * (call.line.pattern.size - 1))
}

pub fn show(next: Screen) { @screen = next }

pub fn sail_to(next: Sea) {
  if next == @sea { return }
  transmit.stop()
  saving.change(it => it.sea = next)
}

// Runs when another tab has saved.
pub fn catch_up() {
  transmit.stop()

  // Where another tab has changed the code, Undo would erase its work.
  @revisions.retain((revised, kept) => kept.book == saving.current.station(revised).book)
}

pub fn deal_next() {
  (here, deal) = (@sea, fresh_deal())
  saving.change(it => it.deal_next(here, deal))
}

pub fn deal_again() {
  (seen, deal) = (@station.seen(), fresh_deal())
  saving.change(it => it.deal_again(seen, deal))
}

pub fn clear_log(cleared: Sea) {
  deal = fresh_deal()
  transmit.stop()
  saving.change(it => it.clear_log(cleared, deal))
}

pub fn revise(change: fn(edit Codebook)) {
  keep(draft => draft.history.change(edit draft.book, change))
}

// Returns false if another tab has changed what the replacement was chosen for.
pub fn replace_book(replacement: Replacement) -> Bool {
  if not saving.change(it => replacement.make_in(edit it)) { return false }
  record_revision(replacement.seen.sea, replacement.seen.book, replacement.book)
  true
}

pub fn undo_revision() { keep(draft => draft.history.undo(edit draft.book)) }
pub fn redo_revision() { keep(draft => draft.history.redo(edit draft.book)) }

fn keep(step: fn(edit Revisions)) {
  var draft = Revisions { book: @book, history: @history }
  step(edit draft)
  (seen, revised) = (@station.seen(), draft.book)
  if revised == seen.book { return }
  if saving.change(it => it.revise(seen, revised)) { @revisions[seen.sea] = draft }
}

// Other edits are dropped if another tab has changed the code, but a draft is checked against the
// new one, even if this tab hasn't heard of it. Returns false if it's refused.
pub fn save_draft(draft: Draft) -> Bool {
  (before, refusal, after) = saving.change(it => {
    newest = copy it.station(draft.sea).book
    (newest, draft.save_in(edit it), it.station(draft.sea).book)
  })

  if refusal is not none { return false }
  record_revision(draft.sea, before, after)
  true
}

fn record_revision(revised: Sea, before: Codebook, after: Codebook) {
  if after == before { return }
  var steps = if @revisions.get(revised) is some(kept) and kept.book == before {
    kept.history
  } else {
    undo.History<Codebook>.new()
  }

  steps.record(before)
  @revisions[revised] = Revisions { book: after, history: steps }
}
