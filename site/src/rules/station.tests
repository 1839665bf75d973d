import ./helpers { calm, hearts_deal, line_for, pattern }

fn Station.call_hearts(edit self, is_doubled: Bool = false) -> Bool {
  @send(Call { line: line_for(Codebook.starter(), :long_hearts), is_doubled }, calm)
}

test "a deal takes one signal, and can't be swapped for another" {
  var station = Station(:harbor, hearts_deal())
  station.deal_next(Deal { yours: hearts_deal().partners, partners: hearts_deal().yours })
  expect station.unplayed == hearts_deal()
  expect station.call_hearts()
  expect not station.call_hearts()
  expect station.log.size == 1
}

test "a line's new pattern replaces the old one at the next deal, and no sooner" {
  var station = Station(:harbor, hearts_deal()), book = Codebook.starter()
  book.assign(:long_hearts, pattern("----"))
  station.revise(book)
  expect not station.send(Call { line: line_for(book, :long_hearts) }, calm)
  if each(true, false) {
    expect station.call_hearts()
    station.deal_next(hearts_deal())
  } else {
    station.clear_log(hearts_deal())
  }

  expect not station.call_hearts()
  expect station.send(Call { line: line_for(book, :long_hearts) }, calm)
}

test "a voyage has ten deals and three doubles" {
  var station = Station(:harbor, hearts_deal())
  for played in 0..10 {
    station.deal_next(hearts_deal())
    expect station.scores().is_empty()
    expect station.call_hearts(is_doubled: true) == (played < 3)
    _ = station.call_hearts()
  }

  expect (station.voyage().size, station.doubles_left()) == (10, 0)
  station.deal_next(hearts_deal())
  expect (station.voyage().size, station.doubles_left()) == (0, 3)
  expect station.call_hearts()
  expect station.scores() == [13 * 80] and score(station.voyage()) == 80
}
