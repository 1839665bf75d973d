import ./helpers { hand }
import ./model { Holding }

test "the shapes account for every hand in the deck" {
  shapes = all_without([])
  expect (shapes.size, shapes.sum(shape => shape.hands)) == (3_144, possible_hands)
}

test "excluded cards are in no hand" {
  excluded = hand("As Ks Qs Js 7h 8h Ad")
  shapes = all_without(excluded)
  expect not shapes.any(shape => shape.example.any(card => excluded.has(card)))
  expect shapes.sum(shape => shape.hands) == 480_700
}

// The proof of the partner's sums takes the shapes as given, so this tries all 3,144 cases.
test "beside each shape of hand, every other is listed once, with the right number of hands" {
  set_time_limit(180s)
  for own in all_without([]).map(shape => shape.example) {
    (shapes, beside) = (all_without(own), Holding.of(own))
    listed = Map.of(shapes, shape => (Holding.of(shape.example), shape.hands))
    expect listed.size == shapes.size and listed.values().sum() == 480_700
    expect listed.all((holding, hands) => hands == holding.hands_beside(beside))
  }
}
