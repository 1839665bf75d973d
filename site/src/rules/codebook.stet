// The player's bidding system. A hand's call is the first line that fits it.
import json { Json }
import ./descriptions { Description, Tally }
import ./patterns { Pattern }
import ./shapes

pub data Line { key description: Description, pattern: Pattern }

// Several lines may share a pattern, as the meanings of a two-way bid do.
pub type Codebook { pub readonly lines: List<Line> }
  // The last line fits any hand, so there's always something to send.
  claim @lines.size >= 1 and @lines[@lines.size - 1].description == :anything
  // No description has two patterns.
  // allow(slow-guard): There are only twenty descriptions, so a repeat is soon found.
  claim every later in 0..@lines.size {
    every earlier in 0..later { @lines[earlier].description != @lines[later].description }
  }

pub Line is Json
pub Codebook is Json

// This leaves room to improve on purpose: one flip turns "mostly high" into "mostly low".
pub fn Codebook.starter() -> Codebook {
  Codebook {
    lines: [
      Line { description: :mostly_high, pattern: [:dot, :dot, :dash] },
      Line { description: :mostly_low, pattern: [:dot, :dot, :dot] },
      Line { description: :long_spades, pattern: [:dot, :dot] },
      Line { description: :long_hearts, pattern: [:dot, :dash] },
      Line { description: :long_clubs, pattern: [:dash, :dot] },
      Line { description: :long_diamonds, pattern: [:dash, :dash] },
      Line { description: :anything, pattern: [:dash, :dot, :dot] },
    ],
  }
}

// Returns the position of the line that the book calls for with this hand.
pub fn Codebook.call_for(self, hand: Tally) -> Int {
  claim 0 <= result < @lines.size and hand.fits(@lines[result].description)
  claim every above in 0..result { not hand.fits(@lines[above].description) }

  @lines.find_where(line => hand.fits(line.description)) else @lines.size - 1
}

// How many hands have each line as their first fit. A line that no hand reaches is left out.
pub fn Codebook.usage(self) -> Map<Description, Int> {
  var hands = Map<Description, Int>()
  for shape in shapes.all_without([]) {
    hands.get_or_insert(@lines[@call_for(Tally.of(shape.example))].description, 0) += shape.hands
  }

  hands
}

pub fn Codebook.position_of(self, description: Description) -> Int? {
  @lines.find_where(line => line.description == description)
}

pub fn Codebook.has(self, description: Description) -> Bool {
  @position_of(description) is not none
}

pub fn Codebook.meanings_of(self, pattern: Pattern) -> List<Description> {
  @lines.filter(line => line.pattern == pattern).map(line => line.description)
}

// A new line goes at the top, where no other can hide it, and gets the shortest free pattern.
pub fn Codebook.add(edit self, description: Description) {
  if @has(description) { return }
  pattern = patterns.all.first_where(pattern => @meanings_of(pattern).is_empty())
    else panic("there are more patterns than descriptions")
  @lines.insert(0, Line { description, pattern })
}

pub fn Codebook.remove(edit self, description: Description) {
  at = @position_of(description) else return
  if description != :anything { _ = @lines.remove(at) }
}

pub fn Codebook.assign(edit self, description: Description, pattern: Pattern) {
  at = @position_of(description) else return
  @lines[at].pattern = pattern
}

pub fn Codebook.move_above(edit self, description: Description, other: Description) {
  from = @position_of(description) else return
  to = @position_of(other) else return
  if description == :anything { return }
  line = @lines.remove(from)
  @lines.insert(if to > from { to - 1 } else { to }, line)
}
