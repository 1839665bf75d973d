// Keeps each sea's trial up to date, a little at a time so that the page stays responsive.
import ./game
import ./rules/codebook { Codebook }
import ./rules/seas { Sea }
import ./rules/trials { Trial }

const hands_between_pauses = 4

// The latest trial to finish in each sea, and the rating that it replaced.
pub var finished = Map<Sea, Trial>()
pub var previous = Map<Sea, Int>()

task run_trials {
  restart on game.books, game.sea, game.screen

  for sea in Sea.all.sorted_by(other => other != game.sea) {
    if is_current(sea) or not is_wanted(sea) { continue }
    var trial = Trial(sea, game.books[Int(sea)])
    for at, hand in trials.sample {
      if at % hands_between_pauses == 0 { await sleep(1ms) }
      trial.add(hand)
    }

    if @finished.get(sea) is some(last) { @previous[sea] = last.rating() }
    @finished[sea] = trial
  }
}

// The starter code earns no stars, so it isn't tried until its report is on the screen, or there's
// an earlier code's rating to replace.
fn is_wanted(sea: Sea) -> Bool {
  @finished.has(sea)
    or game.books[Int(sea)] != Codebook.starter()
    or (sea == game.sea and game.screen == :codebook)
}

pub fn is_current(sea: Sea) -> Bool { @finished.get(sea)?.book == game.books[Int(sea)] }

pub fn stars(sea: Sea) -> Int {
  trials.stars(sea, @finished.get(sea)?.rating() else return 0)
}
