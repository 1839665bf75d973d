// The log of one sea: its costliest mix-ups, and every signal that was sent there.
import fields
import extra/data_table { column }
import widgets/dialog
import ./game
import ./mix_up_row { MixUpRow }
import ./rules/descriptions { Description }
import ./rules/mix_ups
import ./rules/rounds { Round }
import ./rules/station { score }
import ./signs { Marks, Points, signed }

// The parts of a round that the table sorts by. `number` counts from 1.
data Entry { number: Int, meant: Text, read_as: Text, wager: Text, points: Int, cost: Int }
pub Entry is fields.Fields

pub view Logbook(log: [Round]) {
  if log.is_empty() {
    <section class="panel blank">
      <h2>"Nothing in this sea’s log yet"</h2>
      <p class="note">"Each signal will be kept here, as it was sent and as it arrived."</p>
      <button class="primary" on.click={game.show(:play)}>"Play a deal"</button>
    </section>
  } else {
    <div class="summary"><Costliest log={log}/><Totals log={log}/></div>
    <Signals log={log}/>
  }
}

view Totals(log: [Round]) {
  <dl class="panel totals">
    <div>
      <dt>"Signals garbled"</dt><dd>"{log.count(round => round.is_garbled())} of {log.size}"</dd>
    </div>
    <div><dt>"Points"</dt><dd>{signed(score(log))}</dd></div>
    <div>
      <dt>"If understood"</dt><dd>{signed(log.sum(round => round.understood_points()))}</dd>
    </div>
    <div>
      <dt>"Best voyage"</dt><dd>{game.station.scores().max().map(signed) else "None yet"}</dd>
    </div>
  </dl>
}

view Costliest(log: [Round]) {
  live costly = mix_ups.ranking(log, game.book)
  live greatest_cost = @costly.map(row => row.cost).max() else 0

  <section class="panel">
    <header>
      <h2>"Costliest mix-ups"</h2>
      <button class="primary" on.click={game.show(:codebook)}>"Revise the code"</button>
    </header>
    <p class="note">
      "A mix-up costs what the deal would have scored had your partner been told your line, less what it did score."
      if log.any(round => round.counts_only_flips) {
        " Deals from an earlier version of the game keep their costs, which count only flips."
      }
    </p>
    if @costly.is_empty() { <p>"No mix-up has left you worse off so far."</p> }
    <ol class="ranking">
      for row in @costly {
        <MixUpRow
          mix_up={row.mix_up}
          cost="{row.cost} lost"
          percent={100 * row.cost / @greatest_cost}
        >
          {row.times.with_noun("time", "times")}
          if row.mix_up.is_revised_in(game.book) { ", since revised" }
        </MixUpRow>
      }
    </ol>
  </section>
}

view Signals(log: [Round]) {
  live entries = List.filled_by(log.size, at => entry_for(log[at], at + 1))
  live columns = [
    column("number", "Deal"),
    column("meant", "You meant"),
    column("sent", "Sent", has_data: false),
    column("received", "Received", has_data: false),
    column("read_as", "Read as"),
    column("wager", "Wager"),
    column("points", "Points"),
    column("cost", "Cost of mix-up"),
  ]
  live table =
    data_table.table(@entries, entry => "{entry.number}", @columns, default_sort: "-number")

  <section class="panel signals">
    <header>
      <h2>"Every signal"</h2>
      <button class="ghost" on.click={ask_to_clear()}>"Clear this log"</button>
    </header>
    <data_table.Table table={@table} label="Signals">
      view cell(entry, field) {
        round = log.get(entry.number - 1) else return
        match field {
          "meant" => <AsPlayed description={round.meant}/>
          "read_as" if round.read_as() is some(guess) => <AsPlayed description={guess}/>
          "sent" => <Marks pattern={round.sent}/>
          "received" => <Marks pattern={round.received} sent={round.sent}/>
          "points" => <Points points={entry.points}/>
          "cost" => if entry.cost < 0 { "{-entry.cost} gained" } else { "{entry.cost}" }
          else => "{@table.cell_text(entry, field)}"
        }
      }
    </data_table.Table>
    <data_table.Footer table={@table}/>
  </section>
}

// A line of the player's own may mean something else by now, so this says what it meant then.
view AsPlayed(description: Description) {
  <span class="as-played">
    <span class="title">{description.title()}</span>
    if description is :own(_) { <small>{description.meaning()}</small> }
  </span>
}

fn entry_for(round: Round, number: Int) -> Entry {
  Entry {
    number,
    meant: round.meant.title(),
    read_as: round.read_as()?.title() else "Nothing",
    wager: round.decision.wager.title() + (if round.is_doubled { ", doubled" } else { "" }),
    points: round.points(),
    cost: round.cost(),
  }
}

action ask_to_clear() {
  skip if running

  sea = game.sea
  is_sure = await dialog.confirm(
    "Clear the log of {sea.title}?",
    detail: "Its signals and scores go for good. Your codebook stays.",
    accept: "Clear",
    is_destructive: true,
  )
  if is_sure { game.clear_log(sea) }
}
