// Choosing where to sail.
import ./game
import ./ratings
import ./rules/seas { Sea }
import ./signs { Stars }

pub view SeaPicker() {
  <div class="seas" role="group" aria-label="Sea">
    for sea in Sea.all {
      <button
        class="plain"
        aria-label={sea.title}
        aria-pressed={sea == game.sea}
        on.click={game.sail_to(sea)}
      >
        {sea.title}
        <Stars count={ratings.stars(sea)}/>
      </button>
    }
  </div>
}
