// Replacing a sea's whole code, with the starter or with another sea's.
import ./codebook { Codebook }
import ./save { Save }
import ./seas { Sea }
import ./station { Seen }

must not panic

// `book` is the code that `source` had when this was chosen, or the starter if there's no source.
pub type Replacement { pub readonly seen: Seen, source: Sea?, pub readonly book: Codebook }

pub fn Replacement.new(game: Save, source: Sea?) -> Replacement {
  claim result.is_current_in(game) and result.source == source

  Replacement { seen: game.station(game.sea).seen(), source, book: code_of(source, game) }
}

fn code_of(source: Sea?, game: Save) -> Codebook {
  if source is some(sea) { game.station(sea).book } else { Codebook.starter() }
}

// How many of the player's own lines the new code lacks, going by name and conditions.
pub fn Replacement.lines_lost(self) -> Int {
  claim (result == 0) == keeps_own_lines(@seen.book, @book)

  @seen.book.lines.count(line => line.description is :own(_) and not @book.has(line.description))
}

spec fn keeps_own_lines(before: Codebook, after: Codebook) -> Bool {
  every line in before.lines {
    if line.description is :own(_) {
      any kept in after.lines { kept.description == line.description }
    }
  }
}

// Whether the sea and both codes are as they were when this was chosen.
pub fn Replacement.is_current_in(self, game: Save) -> Bool {
  game.sea == @seen.sea
    and game.station(@seen.sea).book == @seen.book
    and code_of(@source, game) == @book
}

// One that has to be asked about is only made while it's current. Any other is like any edit.
pub fn Replacement.make_in(self, edit game: Save) -> Bool {
  spec before = (old game).station(@seen.sea).book
  claim result == if @lines_lost() > 0 { @is_current_in(old game) } else { before == @seen.book }
  claim if result { game.station(@seen.sea).book == @book } else { game == old game }

  // If there was nothing to ask about, no sea loses a line of the player's own, even one that was
  // written since.
  claim if @lines_lost() == 0 {
    every sea: Sea {
      keeps_own_lines((old game).station(sea).book, game.station(sea).book)
    }
  }

  // A yes is never applied to another sea or other codes than those that were asked about.
  claim if result and not keeps_own_lines(before, @book) {
    (old game).sea == @seen.sea
      and before == @seen.book
      and every sea: Sea { @source != sea or (old game).station(sea).book == @book }
  }

  if @lines_lost() > 0 and not @is_current_in(game) { return false }
  game.revise(@seen, @book)
}
