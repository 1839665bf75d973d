import icons { Icon }
import widgets/dialog
import widgets/tabs
import ./chart { Chart }
import ./editor { Editor }
import ./game { Screen }
import ./help { Help }
import ./logbook { Logbook }
import ./pending_changes { PendingChanges }
import ./play { Play }
import ./rules/replacements { Replacement }
import ./rules/save { Save }
import ./rules/seas
import ./rules/station { Station }
import ./save_warnings { SaveWarnings }
import ./saving
import ./sea_picker { SeaPicker }
import ./sound { SoundSwitch }
import ./trial_report { RatingReminder, TrialReport }
import ./writer { Writer }

// A log is only cleared after a yes, and no move gets around that by starting a new game.
claim before Station.clear_log(_, _) { dialog.confirm returned true }
claim never uses Save.new except [saving.first_save]

// "Replace with…" only drops a line of your own after a yes.
claim before Replacement.make_in(replacement, _) {
  replacement.lines_lost() == 0 or dialog.confirm returned true
}

view Page() {
  <SaveWarnings/>
  <main class="dark">
    <header>
      <hgroup>
        <h1>"Bidding Through Static"</h1>
        <p class="note">
          "Invent a code for your cards. Your partner wagers on whatever the storm lets through."
        </p>
      </hgroup>
      <SeaPicker/>
    </header>
    if saving.is_unreadable {
      <p class="alert warning" role="alert">
        "Your saved game couldn’t be read, so this is a new one, and your next move will save it in its place. "
        "If a newer version of this page may have saved yours, reload first."
      </p>
    }
    <div class="bridge">
      <tabs.Tabs
        id="screens"
        aria-label="Screens"
        items={Screen.all}
        selected={game.screen}
        on.select={game.show(value)}
      >
        view label(screen) { {screen.title} }
      </tabs.Tabs>
      <p class="forecast note"><Icon name={icons.cloud_lightning}/>{seas.forecast(game.sea)}</p>
      <div class="tools"><SoundSwitch/><Help/></div>
    </div>
    <tabs.Panel id="screens" class="screen">
      match game.screen {
        :play => <Play/>
        :codebook => <Workbench key={game.sea}/>
        :log => <Logbook log={game.station.log} key={game.sea}/>
      }
    </tabs.Panel>
    <Writer/>
    <dialog.ConfirmDialog/>
  </main>
}

view Workbench() {
  <div class="workbench">
    <div>
      <Editor/>
      // The notice is below the editor, so that it can't move a mark that's being tapped.
      <div class="pinned" tabindex="-1"><PendingChanges/><RatingReminder sea={game.sea}/></div>
    </div>
    <div class="instruments">
      <TrialReport sea={game.sea}/>
      <Chart/>
    </div>
  </div>
}
