import ./helpers { hand }

test "a deal has fourteen different cards" (seed: u32) {
  var rng = random.new(seed)
  deal = Deal.shuffled(edit rng)
  expect Set.of(deal.yours + deal.partners).size == 14
}

test "each group is counted over both hands, with jacks high and tens low" {
  deal = Deal { yours: hand("As Jh 10h 9h 8c 7c 7d"), partners: hand("Ks Ah Kh Qh 10c 9c 8h") }
  expect Group.all.map(group => deal.combined(group)) == [2, 7, 4, 1, 6, 8]
}
