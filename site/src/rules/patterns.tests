test "there are thirty patterns, and neighbors of one length differ by one mark" {
  expect all.size == 30 and Set.of(all).size == 30
  for at in 1..all.size {
    (left, right) = (all[at - 1], all[at])
    if left.size != right.size { continue }
    expect List.filled_by(left.size, i => left[i] != right[i]).count(differs => differs) == 1
  }
}
