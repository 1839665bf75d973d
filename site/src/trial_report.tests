import test_tabs { css, wait }
import ./pages { hearts_station, open_at, open_codebook }
import ./rules/helpers { book_of }

with test_tabs

test "the trial names the starter's flaw, and mending it earns a star" {
  set_time_limit(120s)
  tab = open_at(hearts_station())
  tab.click("Codebook")
  wait(1s)
  expect tab.texts(css(".rating")) == ["87"] and tab.attribute(css(".level"), "width") == "174"
  expect tab.count(css(".earned")) == 0
  expect tab.texts(css(".mix-up .cost")) == ["8.0", "7.3", "4.2"]
  expect tab.texts(css(".story"))[..2].sorted()
    == ["“Mostly high” read as “Mostly low”", "“Mostly low” read as “Mostly high”"]

  // The second change comes while the first one's trial is still running.
  tab.click("Lengthen Mostly high")
  tab.click("Shorten Mostly low")
  tab.click("Shorten Mostly low")
  expect tab.is_visible("Sailing…")
  wait(1s)
  expect tab.texts(css(".rating")) == ["116"] and tab.texts(css(".trial .points")) == ["+29"]
  expect tab.count(css(".seas .earned")) == 1 and tab.count(css(".reached")) == 1
  tab.click("Full Gale")
  wait(1s)
  expect tab.texts(css(".rating")) == ["55"] and tab.count(css(".trial .points")) == 0
  tab.reload()
  wait(1s)
  expect tab.count(css(".seas button:first-child .earned")) == 1
}

test "a star goes with the code that earned it, even if you leave before the next trial ends" {
  set_time_limit(120s)
  tab = open_at(hearts_station())
  for step in ["Codebook", "Lengthen Mostly high"] { tab.click(step) }
  wait(1s)
  expect tab.count(css(".seas .earned")) == 1
  for step in ["Undo", "Play"] { tab.click(step) }
  wait(1s)
  expect tab.count(css(".seas .earned")) == 0
}

test "in The Breakers, the trial puts the starter's greatest loss down to doubt" {
  set_time_limit(120s)
  tab = open_at(hearts_station())
  for step in ["The Breakers", "Codebook"] { tab.click(step) }
  wait(1s)
  expect tab.texts(css(".story"))[0] == "“Mostly low” was put in doubt"

  // These are the plain model's figures.
  expect tab.texts(css(".rating")) == ["69"]
  expect tab.texts(css(".mix-up .cost")) == ["8.4", "7.2", "6.2"]
}

test "on a phone, the gauge runs past all four targets, and none is written over another" {
  set_time_limit(120s)
  tab = open_at(hearts_station())
  tab.resize(360, 740)
  tab.click("Codebook")
  for sea in Sea.all {
    tab.click(sea.title)
    wait(1s)
    expect tab.texts(css(".figure")) == trials.star_targets(sea).map(target => "{target}")
    boxes = List.filled_by(4, at => tab.bounding_box(css(".target:nth-of-type({at + 1}) .figure")))
    track = tab.bounding_box(css(".track"))
    expect boxes[3].x + boxes[3].width < track.x + track.width
    for at, box in boxes {
      expect box.height >= 10.0
      expect boxes[..at].all(
        left => left.x + left.width < box.x or (left.y - box.y).abs() >= box.height
      )
    }
  }
}

test "a code with lines of its own earns the fourth star" {
  set_time_limit(120s)
  tab = open_codebook(book_of("""
    nearly_all_low=-... clubs:0-1,high:4-4=. nearly_all_high=-.- clubs:2-7,high:5-7=.-.
    mostly_high=--. high:4-4=- diamonds:2-7,low:5-7=.--- mostly_low=--.- spades:0-1=-. anything=.-
    """))
  wait(1s)
  expect tab.texts(css(".rating")) == ["145"] and tab.count(css(".reached")) == 4
  expect tab.attribute(css(".trial .stars"), "aria-label") == "4 of 4 stars"
  expect tab.count(css(".seas .earned")) == 4
}
