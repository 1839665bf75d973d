// A description that's being written, and whether it can be saved.
import unicode
import ./codebook { Codebook, Line }
import ./conditions { Conditions }
import ./descriptions { Description, Own }
import ./extents { fit_same_hands, fits_some_hand }
import ./names { is_named }
import ./refusals { Refusal, refusal_beside }
import ./save { Save }
import ./seas { Sea }

must not panic

// `original` is the description that was opened for editing, as it was then.
pub data Draft { sea: Sea, original: Own? = none, name: Text, conditions: Conditions }

pub fn Draft.description(self) -> Description { :own(Own(unicode.trim(@name), @conditions)) }

fn Draft.replaces(self, description: Description) -> Bool {
  @original is some(original) and description == :own(original)
}

pub fn Draft.refusal_in(self, book: Codebook) -> Refusal? {
  claim (result is none) == @is_allowed_in(book)

  // The line that's named is in the code, has just the draft's hands, and isn't the edited one.
  claim if result is some(:same_hands(twin)) {
    book.has(twin) and fit_same_hands(twin, @description()) and not @replaces(twin)
  }

  if @original is some(original) and not book.has(:own(original)) { return :line_changed }
  if @original is none and book.is_full() { return :code_full }
  others = book.lines.map(line => line.description).filter(other => not @replaces(other))

  // Only the line that's being edited escapes the check.
  prove every line in book.lines { @replaces(line.description) or others.has(line.description) }
  refusal_beside(@description(), others)
}

spec fn Draft.is_allowed_in(self, book: Codebook) -> Bool {
  name = unicode.trim(@name)
  has_a_place = if @original is some(original) {
    book.has(:own(original))
  } else {
    book.lines.size < 30
  }

  has_a_place
    and names.is_allowed_alone(name)
    and fits_some_hand(@description())
    and every line in book.lines {
      @replaces(line.description)
        or not (is_named(line.description, name)
          or fit_same_hands(line.description, @description()))
    }
}

// Checks the draft against its own sea's newest code, and saves it there as one revision.
pub fn Draft.save_in(self, edit game: Save) -> Refusal? {
  spec before = (old game).station(@sea).book
  claim result == @refusal_in(before)
  claim if result is not none { game == old game }

  // A new line goes on top, with an unused pattern.
  claim if result is none and @original is none {
    lines = game.station(@sea).book.lines
    lines[0].description == @description()
      and lines[1..] == before.lines
      and every line in before.lines { line.pattern != lines[0].pattern }
  }

  // An edit replaces only the description that was opened, and keeps every place and pattern.
  claim if result is none and @original is not none {
    game.station(@sea).book.lines == before.lines.map(line => if @replaces(line.description) {
      Line { description: @description(), pattern: line.pattern }
    } else {
      line
    })
  }

  // It never lands in another sea, or changes a logged round or a waiting hand's code.
  claim every sea: Sea { sea == @sea or game.station(sea) == (old game).station(sea) }
  claim game.station(@sea).log == (old game).station(@sea).log
  claim if (old game).station(@sea).unplayed is not none {
    game.station(@sea).dealt_book() == (old game).station(@sea).dealt_book()
  }

  seen = game.station(@sea).seen()
  if @refusal_in(seen.book) is some(refusal) { return refusal }
  var book = copy seen.book
  if @original is some(original) {
    book.rewrite(:own(original), @description())
  } else {
    book.add(@description())
  }

  _ = game.revise(seen, book)
  none
}
