import test_tabs { css }
import ./pages { hearts_station, open_at }
import ./rules/helpers { book_of, calm }
import ./rules/rounds { Call }

with test_tabs

const no_guess = "None. No hand that you could hold has a first fit of that length."

test "the partner's cards aren't blamed when a line made no sense because another hides it" {
  var harbor = hearts_station()
  harbor.revise(book_of("long_clubs=.. very_long_clubs=. anything=---"))
  expect harbor.send(Call { line: harbor.book.lines[1] }, calm)
  expect open_at(harbor).texts(css(".outcome > .note")) == [no_guess]
}
