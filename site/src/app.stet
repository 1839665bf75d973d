import icons { Icon }
import ./game
import ./play { Play }
import ./rules/seas
import ./sea_picker { SeaPicker }

view Page() {
  <main class="dark">
    <header>
      <hgroup>
        <h1>"Bidding Through Static"</h1>
        <p class="note">
          "Invent a code for your cards. Your partner wagers on whatever the storm lets through."
        </p>
      </hgroup>
      <SeaPicker/>
    </header>
    <div class="bridge">
      <p class="forecast note"><Icon name={icons.cloud_lightning}/>{seas.forecast(game.sea)}</p>
    </div>
    <Play/>
  </main>
}
