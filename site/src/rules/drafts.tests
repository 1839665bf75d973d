import ./helpers {
  as_own, big_hearts, conditions_of, full_book, pattern, starter_plus_on_dashes, with_code, written,
}

fn new_draft(name: Str, text: Str = "clubs:2-3") -> Draft {
  Draft { sea: :fog, name, conditions: conditions_of(text) }
}

fn edit_of_big_hearts(name: Str, text: Str) -> Draft {
  Draft { ..new_draft(name, text: text), original: as_own(big_hearts) }
}

test "each refusal gives its reason, and changes nothing" {
  (draft, reason) = each(
    (new_draft("A", text: "spades:5-7,high:7-7"), Refusal.no_hand),
    (new_draft("A", text: "spades:3-2"), Refusal.no_hand),
    (new_draft("A", text: "low:0-2"), Refusal.same_hands(:mostly_high)),
    (new_draft("A", text: "hearts:0-7"), Refusal.same_hands(:anything)),
    (new_draft("A", text: "hearts:3-7,low:0-2"), Refusal.same_hands(big_hearts)),
    (new_draft(" balanced "), Refusal.name_taken(:balanced)),
    (new_draft("BIG HEARTS"), Refusal.name_taken(big_hearts)),
    (new_draft("   "), Refusal.no_name),
    (new_draft("\u{a0}\u{3000}"), Refusal.no_name),
    (new_draft("a".repeat(25)), Refusal.long_name),
    (edit_of_big_hearts("Big hearts", "hearts:3-7"), Refusal.same_hands(:long_hearts)),
  )
  var game = with_code(Save(1), :fog, starter_plus_on_dashes(big_hearts))
  expect draft.save_in(edit game) == reason
  expect game == with_code(Save(1), :fog, starter_plus_on_dashes(big_hearts))
}

test "a line may fit the hands of one of the twenty that isn't in the code" {
  expect new_draft("Ruby", text: "red:5-7").refusal_in(Codebook.starter()) is none
}

test "a full code takes no new line, but a line can be edited, even to its own name and hands" {
  var game = with_code(Save(1), :fog, full_book())
  expect new_draft("A").save_in(edit game) == :code_full
  expect edit_of_big_hearts("BIG hearts", "hearts:3-7,low:0-2").save_in(edit game) is none
  expect game.station(:fog).book.lines[0].description == written("BIG hearts", "hearts:3-7,low:0-2")
}

test "an edit is refused once its line has been renamed, reworded or removed" {
  book = each(
    starter_plus_on_dashes(written("Tempest", "hearts:3-7,high:5-7")),
    starter_plus_on_dashes(written("Big hearts", "hearts:3-7,low:0-2")),
    Codebook.starter(),
  )
  expect edit_of_big_hearts("Big hearts", "hearts:5-7").refusal_in(book) == :line_changed
}

test "an edit keeps the place and the pattern that its line has by then" {
  var book = starter_plus_on_dashes(big_hearts)
  book.move_above(big_hearts, :anything)
  book.assign(big_hearts, pattern("-.-."))
  var game = with_code(Save(1), :fog, book)
  expect edit_of_big_hearts("Tempest", "hearts:5-7").save_in(edit game) is none
  expect game.station(:fog).book.lines[6]
    == Line { description: written("Tempest", "hearts:5-7"), pattern: pattern("-.-.") }
}
