import random
import test_tabs { css }
import ./pages { open_at }
import ./rules/cards { Deal }
import ./rules/helpers { book_of, calm, dealt_under, hearts_deal, random_book }
import ./rules/model { Holding, Model }
import ./rules/rounds { Call }

with test_tabs

const no_guess = "None. No hand that you could hold has a first fit of that length."

test "the partner's cards aren't blamed when a line made no sense because another hides it" {
  var harbor = dealt_under(book_of("long_clubs=.. very_long_clubs=. anything=---"), hearts_deal())
  expect harbor.send(Call { line: harbor.book.lines[1] }, calm)
  expect open_at(harbor).texts(css(".outcome > .note")) == [no_guess]
}

test "that reason is given just when the plain model finds it true, and otherwise there's a guess" {
  set_time_limit(120s)
  var rng = random.new(1), baffled = 0
  for _ in 0..30 {
    deal = Deal.shuffled(edit rng)
    var book = random_book(edit rng)

    // The line that's sent is the only one of its length, so that it often makes no sense.
    sent = rng.below(book.lines.size)
    for at, line in copy book.lines {
      book.assign(line.description, if at == sent { [:dot] } else { [:dot, :dot] })
    }

    var harbor = dealt_under(book, deal)
    expect harbor.send(Call { line: book.lines[sent] }, calm)
    tab = open_at(harbor)
    is_true = Model(book).rows(Holding.of(deal.partners))[sent].hands == 0
    expect tab.is_visible(no_guess) == is_true and (tab.count(css(".readings li")) == 0) == is_true
    baffled += Int(is_true)
    tab.close()
  }

  expect 0 < baffled < 30
}
