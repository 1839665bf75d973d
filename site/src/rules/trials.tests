import ./helpers { book_of }

fn finished(sea: Sea, book: Codebook) -> Trial {
  var trial = Trial(sea, book)
  for hand in sample { trial.add(hand) }
  trial
}

expect sample.size == sample_size

test "the starter code scores what a separate program worked out, and earns no star" {
  sea = Sea.all[each(0..5)]
  trial = finished(sea, Codebook.starter())
  expect (trial.points - [87.31, 69.41, 72.49, 95.33, 54.80][Int(sea)]).abs() < 0.01
  expect stars(sea, trial.rating()) == 0
}

test "a code with one pattern of each length has no mix-ups, and rates the same in any sea" {
  book = book_of("mostly_high=. mostly_low=.. long_hearts=--- anything=-.-.")
  expect finished(:gale, book).costliest().is_empty()
  expect finished(:gale, book).rating() == finished(:harbor, book).rating()
}

test "three stars can be earned in every sea" {
  sea = Sea.all[each(0..5)]
  expect stars(sea, finished(sea, book_of(good_code(sea))).rating()) == max_stars
}

fn good_code(sea: Sea) -> Str {
  match sea {
    :harbor => """
      nearly_all_low=-.- mostly_low=.-. very_long_spades=.- mostly_high=. long_spades=-.
      long_hearts=.--- balanced=.... very_long_clubs=-..- long_diamonds=--.. long_clubs=-.-.
      no_spades=.- nearly_all_high=---- no_diamonds=--.. mostly_black=-.-- anything=----
      """
    :breakers => """
      nearly_all_low=-. nearly_all_high=--- mostly_low=-- mostly_high=... long_diamonds=-
      long_hearts=..-. mostly_red=.-.- balanced=.... long_spades=-.-- very_long_hearts=.--
      long_clubs=.-.- no_clubs=-.. very_long_spades=-. very_long_clubs=---- anything=----
      """
    :fog => """
      nearly_all_low=- nearly_all_high=-- mostly_low=. mostly_high=.. long_diamonds=---
      long_hearts=... very_long_clubs=---. very_long_spades=-..- balanced=.... long_spades=-..-
      no_clubs=---- very_long_hearts=..-. mostly_red=. long_clubs=.--. no_diamonds=-..-
      no_hearts=-.. anything=.-.-
      """
    :rollers => """
      nearly_all_low=-- very_long_spades=-.. very_long_diamonds=-.-- nearly_all_high=..--
      very_long_hearts=.--- very_long_clubs=---- mostly_low=.- mostly_high=- long_spades=-.-
      balanced=..- long_hearts=... mostly_red=-..- mostly_black=..-. long_diamonds=.-.-
      no_clubs=.- no_hearts=.-.- no_diamonds=.... anything=...-
      """
    :gale => """
      nearly_all_high=-- nearly_all_low=-.. mostly_low=.-- mostly_high=.. long_diamonds=-
      very_long_diamonds=---. long_hearts=.-.- long_spades=---. balanced=-... long_clubs=-.--
      no_clubs=-.-- very_long_clubs=-. mostly_red=..- mostly_black=-. very_long_spades=----
      no_hearts=.- very_long_hearts=--- no_spades=---. no_diamonds=.--. anything=-.-.
      """
  }
}

test "the mix-ups add up to all that flips take from the 135.89 that the starter would score" {
  trial = finished(:harbor, Codebook.starter())
  expect (trial.points + trial.costs.values().sum() - 135.89).abs() < 0.01
}
