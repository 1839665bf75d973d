import random { Rng }
import ./helpers {
  as_own, big_hearts, conditions_of, full_book, pattern, starter_plus_on_dashes, with_code, written,
}

fn new_draft(name: Str, text: Str = "clubs:2-3") -> Draft {
  Draft { sea: :fog, name, conditions: conditions_of(text) }
}

fn edit_of_big_hearts(name: Str, text: Str) -> Draft {
  Draft { ..new_draft(name, text: text), original: as_own(big_hearts) }
}

test "each refusal gives its reason, and changes nothing" {
  (draft, reason) = each(
    (new_draft("A", text: "spades:5-7,high:7-7"), Refusal.no_hand),
    (new_draft("A", text: "spades:3-2"), Refusal.no_hand),
    (new_draft("A", text: "low:0-2"), Refusal.same_hands(:mostly_high)),
    (new_draft("A", text: "hearts:0-7"), Refusal.same_hands(:anything)),
    (new_draft("A", text: "hearts:3-7,low:0-2"), Refusal.same_hands(big_hearts)),
    (new_draft(" balanced "), Refusal.name_taken(:balanced)),
    (new_draft("BIG HEARTS"), Refusal.name_taken(big_hearts)),
    (new_draft("   "), Refusal.no_name),
    (new_draft("\u{a0}\u{3000}"), Refusal.no_name),
    (new_draft("a".repeat(25)), Refusal.long_name),
    (edit_of_big_hearts("Big hearts", "hearts:3-7"), Refusal.same_hands(:long_hearts)),
  )
  var game = with_code(Save(1), :fog, starter_plus_on_dashes(big_hearts))
  expect draft.save_in(edit game) == reason
  expect game == with_code(Save(1), :fog, starter_plus_on_dashes(big_hearts))
}

test "a name is trimmed, and may have 24 characters, however many bytes they take" {
  name = each("a", "é", "e\u{301}", "♠\u{fe0f}", "🌊").repeat(24)
  var game = Save(1)
  expect new_draft("{name}a").save_in(edit game) == :long_name
  expect new_draft("  {name} ").save_in(edit game) is none
  expect game.station(:fog).book.lines[0].description.title() == name
}

test "a name's case is ignored in any alphabet" {
  mine = written("Écueil", "clubs:1-1")
  expect new_draft("éCUEIL").refusal_in(starter_plus_on_dashes(mine)) == :name_taken(mine)
}

test "a line may fit the hands of one of the twenty that isn't in the code" {
  expect new_draft("Ruby", text: "red:5-7").refusal_in(Codebook.starter()) is none
}

test "a full code takes no new line, but a line can be edited, even to its own name and hands" {
  var game = with_code(Save(1), :fog, full_book())
  expect new_draft("A").save_in(edit game) == :code_full
  expect edit_of_big_hearts("BIG hearts", "hearts:3-7,low:0-2").save_in(edit game) is none
  expect game.station(:fog).book.lines[0].description == written("BIG hearts", "hearts:3-7,low:0-2")
}

test "an edit is refused once its line has been renamed, reworded or removed" {
  book = each(
    starter_plus_on_dashes(written("Tempest", "hearts:3-7,high:5-7")),
    starter_plus_on_dashes(written("Big hearts", "hearts:3-7,low:0-2")),
    Codebook.starter(),
  )
  expect edit_of_big_hearts("Big hearts", "hearts:5-7").refusal_in(book) == :line_changed
}

test "an edit keeps the place and the pattern that its line has by then" {
  var book = starter_plus_on_dashes(big_hearts)
  book.move_above(big_hearts, :anything)
  book.assign(big_hearts, pattern("-.-."))
  var game = with_code(Save(1), :fog, book)
  expect edit_of_big_hearts("Tempest", "hearts:5-7").save_in(edit game) is none
  expect game.station(:fog).book.lines[6]
    == Line { description: written("Tempest", "hearts:5-7"), pattern: pattern("-.-.") }
}

// These are from Unicode's lists of White_Space and Default_Ignorable_Code_Point.
const spaces: List<Text> = [
  " ",
  "\t",
  "\u{a0}",
  "\u{1680}",
  "\u{2003}",
  "\u{2028}",
  "\u{202f}",
  "\u{3000}",
]

const invisibles: List<Text> = [
  "\u{ad}", "\u{34f}", "\u{180e}", "\u{200b}", "\u{200d}", "\u{202e}", "\u{2060}", "\u{3164}",
  "\u{fe0f}", "\u{feff}", "\u{e0041}",
]

fn padding(edit rng: Rng, choices: [Text]) -> Text { rng.sample(choices, rng.below(3)).join("") }

// One of the many ways to type these words that read the same.
fn disguised(words: [Text], edit rng: Rng) -> Text {
  var name = padding(edit rng, spaces + invisibles)
  for at, word in words {
    if at > 0 {
      name += spaces[rng.below(spaces.size)] + padding(edit rng, spaces + invisibles)
    }

    cased = if rng.below(2) == 0 { unicode.upper(word) } else { word }
    for char in (if rng.below(2) == 0 { unicode.nfd(cased) } else { cased }).chars {
      name.push_char(char)
      if rng.below(6) == 0 { name += padding(edit rng, invisibles) }
    }
  }

  name + padding(edit rng, spaces + invisibles)
}

// No two read the same. The last has a Cyrillic letter, which only looks like "a".
const readings: List<List<Text>> = [
  [],
  ["Mostly", "red"],
  ["a", "b"],
  ["ab"],
  ["b", "a"],
  ["é", "b"],
  ["e", "b"],
  ["\u{430}", "b"],
]

test "however two names are typed, they clash just when they read the same" (seed: u32) {
  var rng = random.new(seed)
  for words in readings {
    (name, theirs) = (disguised(words, edit rng), readings[rng.between(2, readings.size - 1)])
    other = written(disguised(theirs, edit rng), "clubs:1-1")
    expected: Refusal? = if words.is_empty() {
      :no_name
    } else if unicode.grapheme_count(unicode.trim(name)) > 24 {
      :long_name
    } else if words == ["Mostly", "red"] {
      :name_taken(:mostly_red)
    } else if words == theirs {
      :name_taken(other)
    } else {
      none
    }

    expect new_draft(name).refusal_in(starter_plus_on_dashes(other)) == expected
  }
}
