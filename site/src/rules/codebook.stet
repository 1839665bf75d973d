// The player's bidding system. A hand's first fit is the highest line that fits it.
import json { Json }
import ./descriptions { Description, Tally }
import ./extents { fit_same_hands, fits_some_hand }
import ./patterns { Pattern }
import ./shapes

must not panic

pub const max_lines = 30

pub data Line { key description: Description, pattern: Pattern }

// Several lines may share a pattern, as the meanings of a two-way bid do.
pub type Codebook { pub readonly lines: List<Line> }
  claim @lines.size <= max_lines
  // The last line fits any hand, so there's always something to send.
  claim @lines.size >= 1 and @lines[@lines.size - 1].description == :anything
  // Every line fits some hand, and no two fit exactly the same hands.
  // allow(slow-guard): There are at most thirty lines.
  claim every line in @lines { fits_some_hand(line.description) }
  // allow(slow-guard): As above.
  claim every later in 0..@lines.size {
    every earlier in 0..later {
      not fit_same_hands(@lines[earlier].description, @lines[later].description)
    }
  }

pub Line is Json
pub Codebook is Json

// This leaves room to improve on purpose: one flip turns "mostly high" into "mostly low".
const starter_lines: SoundLines = [
  Line { description: :mostly_high, pattern: [:dot, :dot, :dash] },
  Line { description: :mostly_low, pattern: [:dot, :dot, :dot] },
  Line { description: :long_spades, pattern: [:dot, :dot] },
  Line { description: :long_hearts, pattern: [:dot, :dash] },
  Line { description: :long_clubs, pattern: [:dash, :dot] },
  Line { description: :long_diamonds, pattern: [:dash, :dash] },
  Line { description: :anything, pattern: [:dash, :dot, :dot] },
]

// A proof can't go through every hand, so the build tests this of the starter.
type SoundLines = List<Line> where fit_different_hands(it)

fn fit_different_hands(lines: [Line]) -> Bool {
  lines.all(
    line => fits_some_hand(line.description)
      and lines.all(
        other => other == line or not fit_same_hands(other.description, line.description)
      )
  )
}

pub fn Codebook.starter() -> Codebook { Codebook { lines: starter_lines } }

// Returns the position of the line that the partner expects with this hand.
pub fn Codebook.first_fit(self, hand: Tally) -> Int {
  claim 0 <= result < @lines.size and hand.fits(@lines[result].description)
  claim every above in 0..result { not hand.fits(@lines[above].description) }

  @lines.find_where(line => hand.fits(line.description)) else never
}

// How many hands have each line as their first fit. A line that no hand reaches is left out.
pub fn Codebook.usage(self) -> Map<Description, Int> {
  var hands = Map<Description, Int>()
  every_shape = shapes.all_without([])
  for at, shape in every_shape {
    invariant every _, count in hands { 0 <= count <= every_shape[..at].sum(past => past.hands) }

    hands.get_or_insert(@lines[@first_fit(Tally.of(shape.example))].description, 0) += shape.hands
  }

  hands
}

pub fn Codebook.position_of(self, description: Description) -> Int? {
  claim if result is some(value) { 0 <= value < @lines.size }

  @lines.find_where(line => line.description == description)
}

pub fn Codebook.has(self, description: Description) -> Bool {
  @position_of(description) is not none
}

// What this book has for exactly the hands that fit `description`.
pub fn Codebook.twin_of(self, description: Description) -> Description? {
  claim match result {
    some(twin) => @has(twin) and fit_same_hands(twin, description)
    none => every line in @lines { not fit_same_hands(line.description, description) }
  }

  @lines.first_where(line => fit_same_hands(line.description, description))?.description
}

// Whether two books differ only in their lines' names and wording.
pub spec fn Codebook.is_rewording_of(self, other: Codebook) -> Bool {
  @lines.size == other.lines.size and every at, line in @lines {
    line.pattern == other.lines[at].pattern
      and fit_same_hands(line.description, other.lines[at].description)
  }
}

pub fn Codebook.meanings_of(self, pattern: Pattern) -> List<Description> {
  @lines.filter(line => line.pattern == pattern).map(line => line.description)
}

pub fn Codebook.is_full(self) -> Bool { @lines.size == max_lines }

// A new line goes at the top, where no other can hide it, and gets the shortest free pattern.
pub fn Codebook.add(edit self, description: Description) {
  claim if old @lines.size == 30
      or not fits_some_hand(description)
      or (old @lines).any(line => fit_same_hands(line.description, description)) {
    @lines == old @lines
  } else {
    @lines[0].description == description
      and @lines[1..] == old @lines
      and every line in old @lines { line.pattern != @lines[0].pattern }
  }

  @insert(0, description)
}

// Adds a line above the one at this position, unless that would break a rule of the book.
pub fn Codebook.insert(edit self, at: Int, description: Description) {
  require 0 <= at < @lines.size
  claim if old @lines.size == 30
      or not fits_some_hand(description)
      or (old @lines).any(line => fit_same_hands(line.description, description)) {
    @lines == old @lines
  } else {
    @lines[at].description == description
      and @lines[..at] == (old @lines)[..at]
      and @lines[at + 1..] == (old @lines)[at..]
      and every line in old @lines { line.pattern != @lines[at].pattern }
  }

  if @is_full() or not fits_some_hand(description) or @twin_of(description) is not none { return }
  proof has_a_free_pattern(self)
  taken = @lines.map(line => line.pattern)
  pattern = patterns.all.first_where(pattern => not taken.has(pattern)) else never
  @lines.insert(at, Line { description, pattern })
}

// There are as many patterns as a full code has lines.
proof fn has_a_free_pattern(book: Codebook) {
  require not book.is_full()
  claim any pattern in patterns.all { not book.lines.map(line => line.pattern).has(pattern) }

  spec taken = book.lines.map(line => line.pattern)
  if every pattern in patterns.all { taken.has(pattern) } {
    pigeonhole(patterns.all, pattern => pattern, taken)
  }
}

pub fn Codebook.remove(edit self, description: Description) {
  claim @lines
    == (old @lines).filter(line => line.description != description or description == :anything)

  at = @position_of(description) else return
  if description != :anything { _ = @lines.remove(at) }
}

pub fn Codebook.assign(edit self, description: Description, pattern: Pattern) {
  claim @lines == (old @lines).map(line => if line.description == description {
    Line { description, pattern }
  } else {
    line
  })

  at = @position_of(description) else return
  @lines[at].pattern = pattern
}

// Does nothing if that would break a rule of the book.
pub fn Codebook.rewrite(edit self, original: Description, description: Description) {
  spec is_allowed = original != :anything
    and fits_some_hand(description)
    and every line in old @lines {
      line.description == original or not fit_same_hands(line.description, description)
    }

  // The line keeps its place and its pattern.
  claim @lines == (old @lines).map(line => if is_allowed and line.description == original {
    Line { description, pattern: line.pattern }
  } else {
    line
  })

  at = @position_of(original) else return
  if original == :anything or not fits_some_hand(description) { return }
  if (@twin_of(description) else original) == original { @lines[at].description = description }
}

pub fn Codebook.move_above(edit self, description: Description, other: Description) {
  claim is_permutation(@lines, old @lines)

  from = @position_of(description) else return
  to = @position_of(other) else return
  if description == :anything { return }
  line = @lines.remove(from)
  @lines.insert(if to > from { to - 1 } else { to }, line)
}
