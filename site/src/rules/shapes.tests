import ./helpers { hand }

test "the shapes account for every hand in the deck" {
  shapes = all_without([])
  expect (shapes.size, shapes.sum(shape => shape.hands)) == (3_144, possible_hands)
}

test "excluded cards are in no hand" {
  excluded = hand("As Ks Qs Js 7h 8h Ad")
  shapes = all_without(excluded)
  expect not shapes.any(shape => shape.example.any(card => excluded.has(card)))
  expect shapes.sum(shape => shape.hands) == 480_700
}
