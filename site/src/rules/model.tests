// A slow, plain version of the partner and the sea trial, written from the rules as the page states
// them. It shares only types with the real code, so keep it from calling any of the rules'
// functions, apart from the one that gives a description's words.
import ./cards { Card, Group, Rank, Suit }
import ./codebook { Codebook }
import ./descriptions { Description }
import ./mix_ups { MixUp }
import ./partner { Decision, Reading }
import ./patterns { Mark, Pattern }
import ./seas { Sea }
import ./wagers { Bet, Wager }

// How many cards a hand has from each pile of four: high spades, low spades, high hearts and so on.
pub type Holding { piles: [Int; 8] }

pub fn Holding.of(hand: [Card]) -> Holding {
  var piles = [0; 8]
  for card in hand {
    piles[2 * Int(card.suit) + Int(card.rank is :ten | :nine | :eight | :seven)] += 1
  }

  Holding { piles }
}

pub const holdings: List<Holding> = list_holdings()

fn list_holdings() -> List<Holding> {
  var found: List<Holding> = [Holding { piles: [0; 8] }]
  for pile in 0..8 {
    found = found.flat_map(start => List.filled_by(min(5, 8 - start.piles.sum()), taken => {
      var next = copy start
      next.piles[pile] = taken
      next
    }))
  }

  found.filter(holding => holding.piles.sum() == 7)
}

// How many hands like this one can be dealt from the cards that `other` leaves.
pub fn Holding.hands_beside(self, other: Holding) -> Int {
  var hands = 1
  for pile, taken in @piles {
    for drawn in 0..taken {
      hands = hands * (4 - other.piles[pile] - drawn) / (drawn + 1)
    }
  }

  hands
}

fn Holding.count(self, group: Group) -> Int {
  match group {
    :spades => @piles[0] + @piles[1]
    :hearts => @piles[2] + @piles[3]
    :clubs => @piles[4] + @piles[5]
    :diamonds => @piles[6] + @piles[7]
    :high => @piles[0] + @piles[2] + @piles[4] + @piles[6]
    :low => @piles[1] + @piles[3] + @piles[5] + @piles[7]
  }
}

// Goes by the words that the player is shown, such as "3 or more spades".
pub fn Holding.fits(self, description: Description) -> Bool { @fits_words(description.meaning()) }

fn Holding.fits_words(self, meaning: Str) -> Bool {
  if meaning is "no line above fits" | "any hand" { return true }
  if meaning == "at most 2 of each suit" {
    return Suit.all.all(suit => @count_named(suit.name) <= 2)
  }

  // A preset's commas are in a list of ranks.
  if meaning.contains(" of ") { return @meets(meaning) }
  meaning.split_text(", ").list().all(clause => @meets(clause))
}

fn Holding.meets(self, clause: Str) -> Bool {
  if clause.strip_prefix("no ") is some(noun) { return @count_named(noun) == 0 }
  if clause.strip_prefix("exactly ") is some(rest) { return @count_named(rest[2..]) == digit(rest) }
  if clause.strip_prefix("at most ") is some(rest) { return @count_named(rest[2..]) <= digit(rest) }
  if clause[1..].strip_prefix(" to ") is some(rest) {
    return digit(clause) <= @count_named(rest[2..]) <= digit(rest)
  }

  noun = clause[1..].strip_prefix(" or more ") else panic("a new kind of meaning")
  @count_named(noun) >= digit(clause)
}

fn digit(text: Str) -> Int { text[..1].to_int() else panic("not a number") }

fn Holding.count_named(self, noun: Str) -> Int {
  match noun {
    "spade" | "spades" => @count(:spades)
    "heart" | "hearts" => @count(:hearts)
    "club" | "clubs" => @count(:clubs)
    "diamond" | "diamonds" => @count(:diamonds)
    "high card" | "high cards" | "of J, Q, K, A" => @count(:high)
    "low card" | "low cards" | "of 7, 8, 9, 10" => @count(:low)
    "black card" | "black cards" => @count(:spades) + @count(:clubs)
    "red card" | "red cards" => @count(:hearts) + @count(:diamonds)
    else => panic("no such count")
  }
}

// Of two bets that tie, the partner takes the earlier.
const bets: List<Bet> = Group.all.flat_map(group => {
  rungs: List<(u8, u8)> = if group is :high | :low {
    [(8, 10), (9, 25), (10, 50)]
  } else {
    [(5, 20), (6, 40), (7, 80)]
  }

  rungs.map(((at_least, prize)) => Bet { group, at_least, prize })
})

// How often, in 100,000,000 tries, the forecast says that `sent` arrives as `received`.
pub fn chance(sea: Sea, sent: Pattern, received: Pattern) -> Int {
  if sent.size != received.size { return 0 }
  var product = 100.pow(4 - sent.size)
  for at, mark in sent {
    flips = match sea {
      :harbor => 15
      :breakers => [50, 35, 10, 2][at]
      :fog => if mark == :dash { 45 } else { 2 }
      :rollers => if at == 0 { 50 } else if received[at - 1] != sent[at - 1] { 95 } else { 5 }
      :gale => 30
    }

    product *= if received[at] == mark { 100 - flips } else { flips }
  }

  product
}

// `first_fits` has the line that's sent with each of `holdings`.
pub type Model { book: Codebook, first_fits: List<Int> }

pub fn Model.new(book: Codebook) -> Model {
  meanings = book.lines.map(line => line.description.meaning())
  first_fits = holdings.map(
    yours => meanings.find_where(meaning => yours.fits_words(meaning)) else panic("no line fits")
  )
  Model { book, first_fits }
}

// The hands with which you'd send one line, and what each bet scores over all of them.
pub data Row { meant: Description, sent: Pattern, hands: Int = 0, points: [Int; 18] = [0; 18] }

pub fn Model.rows(self, partners: Holding) -> List<Row> {
  var rows = @book.lines.map(line => Row { meant: line.description, sent: line.pattern })
  needed = bets.map(bet => Int(bet.at_least) - partners.count(bet.group))
  for index, yours in holdings {
    hands = yours.hands_beside(partners)
    if hands == 0 { continue }
    edit row = rows[@first_fits[index]]
    row.hands += hands
    for at, bet in bets {
      row.points[at] += hands
        * (if yours.count(bet.group) >= needed[at] { Int(bet.prize) } else { -20 })
    }
  }

  rows
}

// What each bet scores over all your hands, each weighted by the chance that it led to these marks.
pub fn totals(rows: [Row], sea: Sea, received: Pattern) -> List<Int> {
  var sums = List.filled(bets.size, 0)
  for row in rows {
    weight = chance(sea, row.sent, received)
    for at, points in row.points { sums[at] += weight * points }
  }

  sums
}

fn best_wager(sums: [Int]) -> Wager {
  var wager = Wager.pass, best = 0
  for at, points in sums {
    if points > best { (best, wager) = (points, :bet(bets[at])) }
  }

  wager
}

// What the partner wagers if it's told that you sent this line.
pub fn Row.wager_if_told(self) -> Wager { best_wager(@points) }

pub fn decision(rows: [Row], sea: Sea, received: Pattern) -> Decision {
  var decided = Decision { wager: best_wager(totals(rows, sea, received)), readings: [] }
  weights = rows.map(row => (row.meant, chance(sea, row.sent, received) * row.hands))
  whole = weights.sum(it => it.1)
  for (description, weight) in weights.sorted_by(it => -it.1) {
    if weight == 0 or decided.readings.size == 3 { break }
    decided.readings.push(Reading { description, percent: (200 * weight + whole) / (2 * whole) })
  }

  decided
}

// Every hand that the partner could hold, as each holding and how many hands have it.
pub fn all_hands() -> List<(Holding, Int)> {
  holdings.map(holding => (holding, holding.hands_beside(Holding { piles: [0; 8] })))
}

// What ten deals score on average, what they would if understood, and what each mix-up costs.
pub data Voyage { points: F64 = 0.0, understood_points: F64 = 0.0, costs: Map<MixUp, F64> = Map() }

pub fn Model.average_voyage(self, sea: Sea, hands: [(Holding, Int)]) -> Voyage {
  var voyage = Voyage {}
  deals = F64(hands.sum(it => it.1)) * 480_700.0
  for (partners, count) in hands {
    rows = @rows(partners)
    decisions = Map.of(patterns.all, received => (received, decision(rows, sea, received)))
    for row in rows {
      understood = row.score(row.wager_if_told())
      for received, heard in decisions {
        share = 10.0 * F64(count) / deals * F64(chance(sea, row.sent, received)) / 1e8
        if share == 0.0 { continue }
        voyage.understood_points += share * understood
        voyage.points += share * row.score(heard.wager)
        mix_up = MixUp {
          meant: row.meant,
          sent: row.sent,
          read_as: heard.readings.first()?.description,
        }

        voyage.costs.get_or_insert(mix_up, 0.0) += share * (understood - row.score(heard.wager))
      }
    }
  }

  voyage
}

fn Row.score(self, wager: Wager) -> F64 {
  :bet(bet) = wager else return 0.0
  F64(@points[bets.find(bet) else panic("no such bet")])
}
