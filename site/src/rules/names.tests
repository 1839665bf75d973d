import random { Rng }
import ./drafts { Draft }
import ./helpers { conditions_of, starter_plus_on_dashes, written }
import ./refusals { Refusal }
import ./save { Save }

fn draft_named(name: Str) -> Draft {
  Draft { sea: :fog, name, conditions: conditions_of("clubs:2-3") }
}

test "a name is trimmed, and may have 24 characters, however many bytes they take" {
  name = each("a", "é", "e\u{301}", "♠\u{fe0f}", "🌊").repeat(24)
  var game = Save(1)
  expect draft_named("{name}a").save_in(edit game) == :long_name
  expect draft_named("  {name} ").save_in(edit game) is none
  expect game.station(:fog).book.lines[0].description.title() == name
}

test "a name's case is ignored in any alphabet" {
  mine = written("Écueil", "clubs:1-1")
  expect draft_named("éCUEIL").refusal_in(starter_plus_on_dashes(mine)) == :name_taken(mine)
}

// These are from Unicode's lists of White_Space and Default_Ignorable_Code_Point.
const spaces: List<Text> = [
  " ",
  "\t",
  "\u{a0}",
  "\u{1680}",
  "\u{2003}",
  "\u{2028}",
  "\u{202f}",
  "\u{3000}",
]

const invisibles: List<Text> = [
  "\u{ad}", "\u{34f}", "\u{180e}", "\u{200b}", "\u{200d}", "\u{202e}", "\u{2060}", "\u{3164}",
  "\u{fe0f}", "\u{feff}", "\u{e0041}",
]

fn padding(edit rng: Rng, choices: [Text]) -> Text { rng.sample(choices, rng.below(3)).join("") }

// One of the many ways to type these words that read the same.
fn disguised(words: [Text], edit rng: Rng) -> Text {
  var name = padding(edit rng, spaces + invisibles)
  for at, word in words {
    if at > 0 {
      name += spaces[rng.below(spaces.size)] + padding(edit rng, spaces + invisibles)
    }

    cased = if rng.below(2) == 0 { unicode.upper(word) } else { word }
    for char in (if rng.below(2) == 0 { unicode.nfd(cased) } else { cased }).chars {
      name.push_char(char)
      if rng.below(6) == 0 { name += padding(edit rng, invisibles) }
    }
  }

  name + padding(edit rng, spaces + invisibles)
}

// No two read the same. The last has a Cyrillic letter, which only looks like "a".
const distinct_names: List<List<Text>> = [
  [],
  ["Mostly", "red"],
  ["a", "b"],
  ["ab"],
  ["b", "a"],
  ["é", "b"],
  ["e", "b"],
  ["\u{430}", "b"],
]

test "however two names are typed, they clash just when they read the same" (seed: u32) {
  var rng = random.new(seed)
  for words in distinct_names {
    (name, theirs) =
      (disguised(words, edit rng), distinct_names[rng.between(2, distinct_names.size - 1)])
    other = written(disguised(theirs, edit rng), "clubs:1-1")
    expected: Refusal? = if words.is_empty() {
      :no_name
    } else if unicode.grapheme_count(unicode.trim(name)) > 24 {
      :long_name
    } else if words == ["Mostly", "red"] {
      :name_taken(:mostly_red)
    } else if words == theirs {
      :name_taken(other)
    } else {
      none
    }

    expect draft_named(name).refusal_in(starter_plus_on_dashes(other)) == expected
  }
}
