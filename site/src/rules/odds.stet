// A proof that the noise which the partner believes in is the noise that the radio makes.
part of seas

// The chance, out of `certain`, that the first `marks` marks arrive as they did.
spec fn Sea.odds(self, sent: [Mark], received: [Mark], marks: Int) -> Int {
  (if marks > 0 { @mark_odds(sent, received, 0) } else { 100 })
    * (if marks > 1 { @mark_odds(sent, received, 1) } else { 100 })
    * (if marks > 2 { @mark_odds(sent, received, 2) } else { 100 })
    * (if marks > 3 { @mark_odds(sent, received, 3) } else { 100 })
}

// The chance, out of 100, that one mark arrives as it did, given the fate of the one before it.
spec fn Sea.mark_odds(self, sent: [Mark], received: [Mark], at: Int) -> Int {
  opaque
  if at < 0 or at >= sent.size or at >= received.size { return 100 }
  chance = flip_chance(self, at, sent[at], at > 0 and received[at - 1] != sent[at - 1])
  if received[at] != sent[at] { chance } else { 100 - chance }
}

// Of the 100,000,000 ways that the waves can roll, a likelihood is exactly how many turn `sent`
// into `received`.
pub proof fn likelihood_counts_waves(sea: Sea, sent: Pattern, received: Pattern) {
  spec trip = Trip { sea, sent, received }
  claim sea.likelihood(sent, received) == rolls().sum(a => trip.ways_after_one(a))

  prove every a in rolls() {
    trip.ways_after_one(a)
      == Int(trip.allows(0, a)) * (trip.odds(1) * (trip.odds(2) * trip.odds(3)))
  } by {
    after_one(trip, a)
  }

  sum_over_rolls(trip, 0, trip.odds(1) * (trip.odds(2) * trip.odds(3)), a => trip.ways_after_one(a))

  // That product is the one that `likelihood` works out.
  prove sea.likelihood(sent, received)
      == trip.odds(0) * (trip.odds(1) * (trip.odds(2) * trip.odds(3))) by {
    cases sent.size
  }
}

// What the radio is asked to do, and one thing that may come of it.
data Trip { sea: Sea, sent: Pattern, received: Pattern }

spec fn rolls() -> [Int] { range_list(0, 100) }

// Given the first few rolls, these count the ways that the rest can bring the trip about.
spec fn Trip.ways_after_one(self, a: Int) -> Int { rolls().sum(b => @ways_after_two(a, b)) }

spec fn Trip.ways_after_two(self, a: Int, b: Int) -> Int {
  rolls().sum(c => @ways_after_three(a, b, c))
}

spec fn Trip.ways_after_three(self, a: Int, b: Int, c: Int) -> Int {
  rolls().sum(d => Int(@happens(a, b, c, d)))
}

spec fn Trip.happens(self, a: Int, b: Int, c: Int, d: Int) -> Bool {
  opaque

  claim result == (@allows(0, a) and @allows(1, b) and @allows(2, c) and @allows(3, d))

  is_roll(a)
    and is_roll(b)
    and is_roll(c)
    and is_roll(d)
    and @sea.garble(@sent, [a, b, c, d]) == @received
}

spec fn is_roll(number: Int) -> Bool { 0 <= number < 100 }

// Whether this roll gives the mark at `at` the fate that it had. A roll past the end does nothing.
spec fn Trip.allows(self, at: Size, roll: Int) -> Bool {
  opaque
  if not is_roll(roll) or @sent.size != @received.size { return false }
  at >= @sent.size or (@received[at] != @sent[at]) == (roll < @chance(at))
}

spec fn Trip.chance(self, at: Size) -> Int {
  require at < @sent.size and at < @received.size
  claim 0 <= result <= 100

  flip_chance(@sea, at, @sent[at], at > 0 and @received[at - 1] != @sent[at - 1])
}

spec fn Trip.odds(self, at: Size) -> Int {
  if @sent.size == @received.size { @sea.mark_odds(@sent, @received, at) } else { 0 }
}

// Each mark has a roll of its own, so the count can be multiplied out one mark at a time.
proof fn sum_over_rolls(trip: Trip, at: Size, later: Int, ways: fn(Int) -> Int) {
  require every roll in rolls() { ways(roll) == Int(trip.allows(at, roll)) * later }
  claim rolls().sum(ways) == trip.odds(at) * later

  allowed_rolls(trip, at)
  sum_scaled(rolls(), later, roll => Int(trip.allows(at, roll)), ways)
}

proof fn allowed_rolls(trip: Trip, at: Size) {
  claim rolls().sum(roll => Int(trip.allows(at, roll))) == trip.odds(at)

  spec is_flipped = trip.sent.get(at) != trip.received.get(at)
  prove every n in 0..=100 {
    range_list(0, n).sum(roll => Int(trip.allows(at, roll)))
      == if is_flipped { min(n, trip.odds(at)) } else { max(n - 100 + trip.odds(at), 0) }
  }
}

proof fn after_one(trip: Trip, a: Int) {
  claim trip.ways_after_one(a)
    == Int(trip.allows(0, a)) * (trip.odds(1) * (trip.odds(2) * trip.odds(3)))

  spec later = if trip.allows(0, a) { trip.odds(2) * trip.odds(3) } else { 0 }
  prove every b in rolls() { trip.ways_after_two(a, b) == Int(trip.allows(1, b)) * later } by {
    after_two(trip, a, b)
  }

  sum_over_rolls(trip, 1, later, b => trip.ways_after_two(a, b))
}

proof fn after_two(trip: Trip, a: Int, b: Int) {
  claim trip.ways_after_two(a, b)
    == if trip.allows(0, a) and trip.allows(1, b) { trip.odds(2) * trip.odds(3) } else { 0 }

  spec later = if trip.allows(0, a) and trip.allows(1, b) { trip.odds(3) } else { 0 }

  // The last roll is counted first, and the lemmas above work back from it.
  prove every c in rolls() {
    trip.ways_after_three(a, b, c) == Int(trip.allows(2, c)) * later
  } by {
    sum_over_rolls(
      trip,
      3,
      Int(trip.allows(0, a) and trip.allows(1, b) and trip.allows(2, c)),
      d => Int(trip.happens(a, b, c, d)),
    )
  }

  sum_over_rolls(trip, 2, later, c => trip.ways_after_three(a, b, c))
}
