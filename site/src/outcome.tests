import random
import test_tabs { css }
import ./pages { hearts_station, open_at }
import ./rules/cards { Deal }
import ./rules/codebook { Codebook }
import ./rules/helpers {
  book_of, calm, dealt_under, five_hearts_deal, flipping, hearts_deal, line_for, pattern,
  random_book, send_line,
}
import ./rules/model { Holding, Model }
import ./rules/rounds { Call }
import ./rules/station { Station }

with test_tabs

const no_guess = "None. No hand that you could hold has a first fit of that length."

test "a win shows the wager, the cards that made it and the prize" {
  var harbor = hearts_station()
  send_line(edit harbor, :long_hearts, calm)
  tab = open_at(harbor)
  expect tab.is_visible("Partner wagers 7+ hearts") and tab.is_visible("Together you hold 7.")
  expect tab.count(css(".counted .hearts")) == 7 and tab.count(css(".counted")) == 7
  expect tab.texts(css(".outcome .score")) == ["+80"] and tab.is_visible("Every mark got through.")
}

test "a mix-up shows the flipped mark, the partner's guesses and the cost" {
  var harbor = hearts_station()
  send_line(edit harbor, :long_hearts, flipping([:second]), is_doubled: true)
  tab = open_at(harbor)
  expect tab.texts(css(".tape .marks")) == ["dot dash", "dot dot"]
  expect tab.count(css(".tape .flipped")) == 1
    and tab.count(css(".received g:last-child .flipped")) == 1
  expect tab.texts(css(".readings .title"))
    == ["Long in spades", "Long in clubs", "Long in diamonds"]
  expect tab.texts(css(".readings .number")) == ["75%", "18%", "4%"]
  expect tab.texts(css(".outcome .score")) == ["−40"]
  expect tab.is_visible("Together you hold 3. You doubled.")
  expect tab.texts(css(".blame")) == [
    "The mix-up cost you 200. If you’d been understood, your partner would have wagered 7+ hearts, for +160.",
  ]
}

test "lucky static is owned up to, and each boat shows its own marks" {
  var harbor = hearts_station()
  send_line(edit harbor, :long_spades, flipping([:second]))
  tab = open_at(harbor)
  expect tab.is_visible("You meant “Long in spades”.")
  expect tab.has_text(css(".blame"), "A lucky mix-up gained you 100.")
  expect tab.count(css(".placard .dot")) == 3 and tab.count(css(".placard .dash.flipped")) == 1
  tab.click("Log")
  expect tab.is_visible("100 gained") and tab.is_visible("No mix-up has left you worse off so far.")
}

test "the partner's cards aren't blamed when a line made no sense because another hides it" {
  var harbor = dealt_under(book_of("long_clubs=.. very_long_clubs=. anything=---"), hearts_deal())
  send_line(edit harbor, :very_long_clubs, calm)
  expect open_at(harbor).texts(css(".outcome > .note")) == [no_guess]
}

test "the partner has no guess, and says why, just when the plain model finds no hand to fit" {
  set_time_limit(480s)
  var rng = random.new(1), baffled = 0
  for _ in 0..30 {
    deal = Deal.shuffled(edit rng)
    var book = random_book(edit rng)

    // The line that's sent is the only one of its length, so that it often makes no sense.
    sent = rng.below(book.lines.size)
    for at, line in copy book.lines {
      book.assign(line.description, if at == sent { [:dot] } else { [:dot, :dot] })
    }

    var harbor = dealt_under(book, deal)
    expect harbor.send(Call { line: book.lines[sent] }, calm)
    tab = open_at(harbor)
    is_true = Model(book).rows(Holding.of(deal.partners))[sent].hands == 0
    expect tab.is_visible(no_guess) == is_true and (tab.count(css(".readings li")) == 0) == is_true
    baffled += Int(is_true)
    tab.close()
  }

  expect 0 < baffled < 30
}

test "the guesses and the cost go by the code that the hand was dealt under" {
  var gale = Station(:gale, five_hearts_deal()), book = Codebook.starter()
  book.assign(:long_hearts, pattern("-"))
  gale.revise(book)
  expect gale.send(Call { line: line_for(Codebook.starter(), :long_hearts) }, flipping([:first]))
  tab = open_at(gale)
  expect tab.texts(css(".tape .marks")) == ["dot dash", "dash dash"]
  expect tab.texts(css(".readings .title"))
    == ["Long in diamonds", "Long in clubs", "Long in hearts"]
  expect tab.texts(css(".readings .number")) == ["41%", "28%", "21%"]
  expect tab.is_visible("Partner passes")
  expect tab.texts(css(".blame")) == [
    "The mix-up cost you 20. If you’d been understood, your partner would have wagered 5+ hearts, for +20.",
  ]
}

test "an intact signal that's doubted gets the other wager and its points, and no flip is blamed" {
  var breakers = Station(:breakers, five_hearts_deal())
  send_line(edit breakers, :long_hearts, calm, is_doubled: true)
  expect open_at(breakers).texts(css(".blame")) == [
    "The mix-up cost you 40. If you’d been understood, your partner would have wagered 5+ hearts, for +40.",
  ]
}

test "a line that's never the first fit would be passed even if understood" {
  var book = Codebook.starter()
  book.add(:very_long_hearts)
  book.move_above(:very_long_hearts, :anything)
  book.assign(:very_long_hearts, pattern("----"))
  (waves, said) = each(
    (calm, "Every mark got through."),
    (flipping([:first]), "If you’d been understood, your partner would have done the same."),
  )
  var harbor = dealt_under(book, five_hearts_deal())
  send_line(edit harbor, :very_long_hearts, waves)
  expect (harbor.log[0].understood_wager, harbor.log[0].cost()) == (:pass, 0)
  tab = open_at(harbor)
  expect tab.is_visible(no_guess) and tab.is_visible("Partner passes")
  expect tab.texts(css(".blame")) == [said]
  tab.click("Log")
  expect tab.is_visible("No mix-up has left you worse off so far.")
    and tab.count(css(".mix-up")) == 0
}

test "a hidden line that's taken for one with the same pattern can be lucky" {
  book = book_of("long_hearts=. very_long_hearts=. anything=--")
  var harbor = dealt_under(book, hearts_deal())
  send_line(edit harbor, :very_long_hearts, calm)
  expect open_at(harbor).texts(css(".blame")) == [
    "A lucky mix-up gained you 80. If you’d been understood, your partner would have passed, for 0.",
  ]
}
