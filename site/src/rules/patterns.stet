// The dots and dashes that go over the radio.
import json { Json }

pub const max_marks = 4

pub type Mark = dot | dash

pub Mark is Json

pub type Pattern = List<Mark> where 1 <= it.size <= max_marks

// Every pattern, shortest first.
pub const all: List<Pattern> = list_all()

pub fn Mark.flipped(self) -> Mark {
  claim result != self

  if self == :dot { :dash } else { :dot }
}

// Each length is in the order of a Gray code, so that neighbors differ by just one mark.
fn list_all() -> List<Pattern> {
  var row: List<Pattern> = [[:dot], [:dash]]
  var found = copy row
  for size in 1..max_marks {
    invariant every pattern in row { pattern.size == size }

    row = row.map(rest => prefixed(:dot, rest)) + row.reversed().map(rest => prefixed(:dash, rest))
    found.extend(row)
  }

  found
}

fn prefixed(first: Mark, rest: Pattern) -> Pattern {
  require rest.size < max_marks

  var marks: List<Mark> = [first]
  marks.extend(rest)
  marks
}

// Returns the pattern as it's read aloud, such as "dot dash".
pub fn spoken(pattern: [Mark]) -> Text { pattern.map(mark => mark.name).join(" ") }
