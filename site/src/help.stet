// The rules, for the player.
import widgets/dialog
import ./rules/cards { Group }
import ./rules/codebook { max_lines }
import ./rules/conditions { max_conditions }
import ./rules/station { deals_per_voyage, doubles_per_voyage }
import ./rules/wagers
import ./signs { Points }

pub view Help() {
  var is_open = false

  <button on.click={@is_open = true}>"How to play"</button>
  if @is_open {
    <dialog.Dialog aria-label="The rules" on.close={@is_open = false}>
      <div class="rules">
        <h2 tabindex="-1" autofocus>"Two boats, one radio"</h2>
        <Steps/>
        <Prizes title="Wagers on one suit, between you" group={:hearts}/>
        <Prizes title="Wagers on high or low cards" group={:high}/>
        <p>
          "A wager that misses loses {wagers.loss}, and a pass scores nothing. A voyage is {deals_per_voyage} deals. "
          "You may double {doubles_per_voyage} of them, win or lose, and your partner isn’t told."
        </p>
        <button class="primary" on.click={@is_open = false}>"Aye aye"</button>
      </div>
    </dialog.Dialog>
  }
}

view Steps() {
  <ol>
    <li>
      <b>"Look at your hand. "</b>
      "You each get 7 cards out of 32. J, Q, K and A are high, and wear a crown. 7 to 10 are low."
    </li>
    <li>
      <b>"Send one pattern. "</b>
      "Waves may flip its marks, but never add or drop one."
    </li>
    <li>
      <b>"Your partner wagers. "</b>
      "It knows only its own cards, your codebook, the forecast and the marks that arrive. "
      "It trusts that you sent the first line that fits."
    </li>
    <li>
      <b>"Revise your code. "</b>
      "The log shows which mix-ups cost most. Each sea has its own codebook, which can earn four stars. "
      "A hand is played by the code that it was dealt under, so changes start with the next deal."
    </li>
    <li>
      <b>"Write your own. "</b>
      "In Codebook, name a description and give it up to {max_conditions} conditions, such as 3 to 7 hearts. "
      "A hand fits if it meets them all. Some hand has to fit, and no two lines may fit exactly the same hands. "
      "A code holds {max_lines} lines. The pencil edits one of yours, and the log keeps what it meant when it was sent."
    </li>
    <li>
      <b>"Copy for other suits. "</b>
      "A line of yours with a condition on exactly one suit can be copied for the other three, so “Big hearts” gives “Big spades” and so on. "
      "For a suit of the other color, black and red trade places. One Undo takes all three back."
    </li>
  </ol>
}

view Prizes(title: Str, group: Group) {
  <h3>{title}</h3>
  <ul class="prizes">
    for bet in wagers.bets_on(group) key bet.at_least {
      <li>"{bet.at_least} or more " <Points points={bet.prize}/></li>
    }
  </ul>
}
