// Choosing the signal to send.
import ./game
import ./rules/cards { Hand }
import ./rules/codebook { Codebook, Line }
import ./rules/descriptions { Tally }
import ./rules/rounds { Call }
import ./signs { Marks, Meaning }

pub view Radio(hand: Hand, book: Codebook) {
  var wants_double = false
  live tally = Tally.of(hand)
  live first_fit = book.first_fit(@tally)
  live doubles_left = game.station.doubles_left()

  // Another tab may use the last double while this one's switch is on.
  live is_doubled = @wants_double and @doubles_left > 0

  fn send(line: Line) {
    game.transmit(Call { line, is_doubled: @is_doubled })
    Window.scroll_into_view("storm")
  }

  <section class="panel radio">
    <h2>"Send one signal"</h2>
    <p class="note">"Your partner expects the first line that fits your hand. You may send any."</p>
    <label class="double">
      <input
        type="checkbox"
        role="switch"
        aria-label="Double"
        disabled={@doubles_left <= 0}
        checked={@is_doubled}
        on.change={@wants_double = checked}
      />
      <span>"Double this deal " <span class="note">"({@doubles_left} left)"</span></span>
    </label>
    <ul>
      for at, line in book.lines {
        <li>
          <button
            class="plain"
            id={if at == @first_fit { "first-fit" } else { none }}
            class.first-fit={at == @first_fit}
            aria-label="Send {line.description.title()}"
            aria-describedby={if at == @first_fit { "first-fit-badge" } else { none }}
            on.click={send(line)}
          >
            <Meaning description={line.description} is_explained={true}/>
            if at == @first_fit {
              <span class="badge primary" id="first-fit-badge">"First fit"</span>
            } else if line.description != :anything and @tally.fits(line.description) {
              <span class="badge">"Also fits"</span>
            }
            <span class="pattern"><Marks pattern={line.pattern}/></span>
          </button>
        </li>
      }
    </ul>
    <footer>
      <button class="link" on.click={game.show(:codebook)}>"Invent your own signals"</button>
    </footer>
  </section>
}
