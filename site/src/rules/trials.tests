import random
import ./helpers { book_of, random_book }
import ./model { Holding, Model }

fn finished(sea: Sea, book: Codebook) -> Trial {
  var trial = Trial(sea, book)
  for hand in sample { trial.add(hand) }
  trial
}

expect sample.size == sample_size

fn modeled(trial: Trial) -> model.Voyage {
  Model(trial.book).average_voyage(trial.sea, sample.map(hand => (Holding.of(hand), 1)))
}

fn expect_as_modeled(trial: Trial) {
  plain = modeled(trial)
  expect (trial.sums.points - plain.points).abs() < 1e-6
  costs = Map.of(trial.costs(), row => row)
  for mix_up in costs.keys() + plain.costs.keys() {
    expect ((costs.get(mix_up) else 0.0) - (plain.costs.get(mix_up) else 0.0)).abs() < 1e-6
  }
}

test "a trial of any codebook has the plain model's score and mix-ups" (seed: u32, sea: Sea) {
  set_time_limit(120s)
  var rng = random.new(seed)
  expect_as_modeled(finished(sea, random_book(edit rng)))
}

test "the starter code scores what the plain model works out, and earns no star" {
  sea = Sea.all[each(0..5)]
  trial = finished(sea, Codebook.starter())
  expect_as_modeled(trial)
  expect (trial.sums.points - [87.31, 69.41, 72.49, 95.33, 54.80][Int(sea)]).abs() < 0.01
  expect stars(sea, trial.rating()) == 0
}

test "a code with one pattern of each length has no mix-ups, and rates the same in any sea" {
  book = book_of("mostly_high=. mostly_low=.. long_hearts=--- anything=-.-.")
  expect finished(:gale, book).costliest().is_empty()
  expect finished(:gale, book).rating() == finished(:harbor, book).rating()
}

test "presets can earn three stars in every sea, which take about 95% of their best code's rating" {
  sea = Sea.all[each(0..5)]
  trial = finished(sea, book_of(good_code(sea)))
  expect stars(sea, trial.rating()) == 3
  expect (F64(star_targets(sea)[2]) - 0.95 * trial.sums.points).abs() < 1.0
}

test "each star is earned at its target, and not a point sooner" (sea: Sea) {
  for at, target in star_targets(sea) {
    expect stars(sea, target - 1) == at and stars(sea, target) == at + 1
  }
}

// How far a trial is above the exact average, over every hand that the partner could hold.
fn excess(trial: Trial) -> F64 {
  trial.sums.points - Model(trial.book).average_voyage(trial.sea, model.all_hands()).points
}

test "the sample rates the starter and the three-star codes 1 to 2.1 points too high" {
  set_time_limit(180s)
  sea = Sea.all[each(0..5)]
  book = if each(false, true) { book_of(good_code(sea)) } else { Codebook.starter() }
  expect 1.0 < excess(finished(sea, book)) < 2.1
}

fn good_code(sea: Sea) -> Str {
  match sea {
    :harbor => """
      nearly_all_low=-.- mostly_low=.-. very_long_spades=.- mostly_high=. long_spades=-.
      long_hearts=.--- balanced=.... very_long_clubs=-..- long_diamonds=--.. long_clubs=-.-.
      no_spades=.- nearly_all_high=---- no_diamonds=--.. mostly_black=-.-- anything=----
      """
    :breakers => """
      nearly_all_low=-. nearly_all_high=--- mostly_low=-- mostly_high=... long_diamonds=-
      long_hearts=..-. mostly_red=.-.- balanced=.... long_spades=-.-- very_long_hearts=.--
      long_clubs=.-.- no_clubs=-.. very_long_spades=-. very_long_clubs=---- anything=----
      """
    :fog => """
      nearly_all_low=- nearly_all_high=-- mostly_low=. mostly_high=.. long_diamonds=---
      long_hearts=... very_long_clubs=---. very_long_spades=-..- balanced=.... long_spades=-..-
      no_clubs=---- very_long_hearts=..-. mostly_red=. long_clubs=.--. no_diamonds=-..-
      no_hearts=-.. anything=.-.-
      """
    :rollers => """
      nearly_all_low=-- very_long_spades=-.. very_long_diamonds=-.-- nearly_all_high=..--
      very_long_hearts=.--- very_long_clubs=---- mostly_low=.- mostly_high=- long_spades=-.-
      balanced=..- long_hearts=... mostly_red=-..- mostly_black=..-. long_diamonds=.-.-
      no_clubs=.- no_hearts=.-.- no_diamonds=.... anything=...-
      """
    :gale => """
      nearly_all_high=-- nearly_all_low=-.. mostly_low=.-- mostly_high=.. long_diamonds=-
      very_long_diamonds=---. long_hearts=.-.- long_spades=---. balanced=-... long_clubs=-.--
      no_clubs=-.-- very_long_clubs=-. mostly_red=..- mostly_black=-. very_long_spades=----
      no_hearts=.- very_long_hearts=--- no_spades=---. no_diamonds=.--. anything=-.-.
      """
  }
}

test "in every sea, the starter's rating and mix-ups add up to what it would score if understood" {
  set_time_limit(120s)
  trial = finished(Sea.all[each(0..5)], Codebook.starter())
  exact = Model(trial.book).average_voyage(trial.sea, model.all_hands())
  expect (exact.understood_points - 143.1).abs() < 0.05
  expect (modeled(trial).understood_points - 143.76).abs() < 0.01
  expect (trial.sums.points + trial.costs().sum(row => row.1) - 143.76).abs() < 0.01
}

test "a code of four lines rates 130 in every sea, with no mix-ups" {
  sea = Sea.all[each(0..5)]
  trial = finished(sea, book_of("mostly_high=. mostly_low=.. high:4-4=... anything=...."))
  expect trial.rating() == 130 and trial.costliest().is_empty()
  expect stars(sea, 130) == [2, 3, 2, 1, 3][Int(sea)]
}

test "four stars can be earned in every sea" {
  sea = Sea.all[each(0..5)]
  rating = finished(sea, book_of(four_star_code(sea))).rating()
  expect rating == [145, 143, 144, 162, 135][Int(sea)] and stars(sea, rating) == max_stars
  expect star_targets(sea)[3..] == [[142, 140, 142, 159, 133][Int(sea)]]
}

fn four_star_code(sea: Sea) -> Str {
  match sea {
    :harbor => """
      nearly_all_low=-... clubs:0-1,high:4-4=. nearly_all_high=-.- clubs:2-7,high:5-7=.-.
      mostly_high=--. high:4-4=- diamonds:2-7,low:5-7=.--- mostly_low=--.- spades:0-1=-.
      anything=.-
      """
    :breakers => """
      high:5-7,black:4-7=-. very_long_diamonds=-.-. mostly_high=.- hearts:2-7,high:4-4=.-.
      high:4-4=..- nearly_all_low=.-.. mostly_low=- spades:0-1=.--- anything=...-
      """
    :fog => """
      high:5-5=.-. nearly_all_high=-.- nearly_all_low=--.. hearts:2-7,low:5-7=..--
      spades:0-2,high:4-4=. mostly_low=.... high:4-4=- hearts:2-7,clubs:1-7=-- anything=..
      """
    :rollers => """
      very_long_diamonds=..- nearly_all_high=--- nearly_all_low=.. very_long_clubs=.--
      mostly_low=-. mostly_high=- hearts:3-7,high:4-4=.-.- spades:3-7,high:4-4=..-.
      clubs:3-7,high:4-4=...- long_hearts=.-.. long_spades=--.. long_clubs=---- long_diamonds=.-.
      low:4-4=-... anything=-..-
      """
    :gale => """
      nearly_all_low=-.. high:5-7,black:4-7=. mostly_low=.-- mostly_high=- clubs:0-1,high:4-4=-.--
      high:4-4=.-.. spades:0-1=-. anything=.-
      """
  }
}

test "the starter in other words has the same rating and costs" {
  sea = Sea.all[each(0..5)]
  reworded = finished(sea, book_of("""
    low:0-2=..- high:0-2=... spades:3-7,black:3-7=.. hearts:3-7=.- clubs:3-7,red:0-4=-.
    diamonds:3-7=-- anything=-..
    """))
  starter = finished(sea, Codebook.starter())
  expect reworded.rating() == starter.rating()
  expect reworded.costliest().map(row => row.1) == starter.costliest().map(row => row.1)
}
