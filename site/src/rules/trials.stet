// Rates a codebook without the luck of a few deals. It takes a fixed sample of the partner's hands,
// and for each one averages over every hand that you could hold and every way that marks can flip.
import ./cards { Hand }
import ./codebook { Codebook }
import ./mix_ups { MixUp }
import ./partner { Outlook, Prospect }
import ./patterns { Pattern }
import ./seas { Sea }
import ./shapes
import ./station { deals_per_voyage }
import ./wagers

must only panic explicitly

const sample_size = 200
pub const sample: List<Hand> = evenly_spaced_hands()

pub const max_stars = 4

// The rating that each star takes. The third is about 95% of the best code in trials.tests that has
// only presets. The codes there that earn the fourth have lines of their own.
pub table star_targets(sea: Sea) -> List<Int> {
  :harbor   => [100, 120, 132, 142]
  :breakers => [100, 118, 130, 140]
  :fog      => [95, 118, 133, 142]
  :rollers  => [115, 135, 148, 159]
  :gale     => [90, 106, 114, 133]
}

pub fn stars(sea: Sea, rating: Int) -> Int { star_targets(sea).count(target => rating >= target) }

fn evenly_spaced_hands() -> List<Hand> {
  step = shapes.possible_hands / sample_size
  var hands = List<Hand>(), passed = 0
  for shape in shapes.all_without([]) {
    passed += shape.hands
    while hands.size * step + step / 2 < passed { hands.push(shape.example) }
  }

  hands
}

pub type Trial { pub readonly sea: Sea, pub readonly book: Codebook, sums: Sums = Sums {} }
  claim every slip, _ in @sums.costs { slip.is_within(@book.lines.size) }

// Both `points` and `costs` are for an average voyage, once the whole sample has been added.
type Sums { points: F64 = 0.0, costs: Map<Slip, F64> = Map() }

// A mix-up, by its lines' positions in the book.
data Slip { meant: Size, read_as: Size? }

spec fn Slip.is_within(self, lines: Int) -> Bool { @meant < lines and (@read_as else 0) < lines }

type BetPosition = Int where 0 <= it < wagers.bets.size

// What the partner does when it hears some pattern.
type Response { bet: BetPosition?, read_as: Size? }

pub fn Trial.new(sea: Sea, book: Codebook) -> Trial { Trial { sea, book } }

pub fn Trial.add(edit self, partners: Hand) {
  claim never panics except ["deep recursion"]

  @sums = @sums.plus(Outlook(partners, @book), @sea)
}

fn Sums.plus(take self, outlook: Outlook, sea: Sea) -> Sums {
  spec lines = outlook.prospects.size
  claim every slip, _ in result.costs { (old @costs).has(slip) or slip.is_within(lines) }

  responses = responses_of(outlook, sea)
  deals = sample_size * outlook.prospects.sum(prospect => prospect.hands)
  weight = F64(deals_per_voyage) / F64(deals)
  for meant, prospect in outlook.prospects {
    invariant every slip, _ in @costs { (old @costs).has(slip) or slip.is_within(lines) }

    understood = points_for(prospect.best_bet(), prospect)
    for received, response in responses {
      invariant every slip, _ in @costs { (old @costs).has(slip) or slip.is_within(lines) }

      if received.size != prospect.pattern.size { continue }
      share = weight * F64(sea.likelihood(prospect.pattern, received)) / F64(seas.certain)
      scored = points_for(response.bet, prospect)
      @points += share * scored
      cost = share * (understood - scored)
      @costs.get_or_insert(Slip { meant, read_as: response.read_as }, 0.0) += cost
    }
  }

  self
}

fn responses_of(outlook: Outlook, sea: Sea) -> Map<Pattern, Response> {
  claim every _, response in result {
    if response.read_as is some(line) { line < outlook.prospects.size }
  }

  var responses = Map<Pattern, Response>()
  for received in patterns.all {
    belief = outlook.hear(sea, received)
    responses[received] = Response {
      bet: belief.best_bet(),
      read_as: belief.guesses().first()?.line,
    }
  }

  responses
}

fn points_for(bet: BetPosition?, prospect: Prospect) -> F64 {
  if bet is some(at) { F64(prospect.points[at]) } else { 0.0 }
}

pub fn Trial.rating(self) -> Int {
  @sums.points.round().to_int() else panic("points are finite")
}

fn Trial.costs(self) -> List<(MixUp, F64)> {
  @sums.costs.map((slip, cost) => {
    line = @book.lines[slip.meant]
    read_as = slip.read_as.map(at => @book.lines[at].description)
    (MixUp { meant: line.description, sent: line.pattern, read_as }, cost)
  })
}

// The mix-ups that cost at least a tenth of a point, costliest first.
pub fn Trial.costliest(self) -> List<(MixUp, F64)> {
  @costs().filter(row => row.1 >= 0.1).sorted_by(row => -row.1)
}

// Every trial starts with the same sums, and each hand keeps two such trials' sums equal. So no
// name or wording changes a rating, or what a trial's mix-ups cost.
pub proof fn trial_ignores_wording(one: Trial, other: Trial, partners: Hand) {
  require one.book.is_rewording_of(other.book) and one.sea == other.sea
  require identical(one.sums, other.sums)
  claim identical(with_hand(one, partners).sums, with_hand(other, partners).sums)

  partner.outlook_ignores_wording(partners, one.book, other.book)
}

fn with_hand(take trial: Trial, partners: Hand) -> Trial {
  trial.add(partners)
  trial
}
