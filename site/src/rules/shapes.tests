import ./helpers { hand }

test "the shapes account for every hand in the deck" {
  var shapes = 0, hands = 0
  visit_all([], (_, count) => {
    shapes += 1
    hands += count
  })

  expect (shapes, hands) == (3_144, possible_hands)
}

test "excluded cards are in no hand" {
  excluded = hand("As Ks Qs Js 7h 8h Ad")
  var hands = 0
  visit_all(excluded, (example, count) => {
    expect not example.any(card => excluded.has(card))
    hands += count
  })

  expect hands == 480_700
}
