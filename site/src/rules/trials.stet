// Rates a codebook without the luck of a few deals. It takes a fixed sample of the partner's hands,
// and for each one averages over every hand that you could hold and every way that marks can flip.
import ./cards { Hand }
import ./codebook { Codebook }
import ./descriptions { Description }
import ./mix_ups { MixUp }
import ./partner { Outlook, Prospect }
import ./patterns { Pattern }
import ./seas { Sea }
import ./shapes
import ./station { deals_per_voyage }
import ./wagers

must only panic explicitly

const sample_size = 200
pub const sample: List<Hand> = evenly_spaced_hands()

pub const max_stars = 3

// The rating that each star takes. The last is about 95% of the best code in trials.tests.
pub table star_targets(sea: Sea) -> List<Int> {
  :harbor   => [100, 120, 132]
  :breakers => [100, 118, 130]
  :fog      => [95, 118, 133]
  :rollers  => [115, 135, 148]
  :gale     => [90, 106, 114]
}

pub fn stars(sea: Sea, rating: Int) -> Int { star_targets(sea).count(target => rating >= target) }

fn evenly_spaced_hands() -> List<Hand> {
  step = shapes.possible_hands / sample_size
  var hands = List<Hand>(), passed = 0
  for shape in shapes.all_without([]) {
    passed += shape.hands
    while hands.size * step + step / 2 < passed { hands.push(shape.example) }
  }

  hands
}

// Both `points` and `costs` are for an average voyage, once the whole sample has been added.
pub type Trial {
  pub readonly sea: Sea,
  pub readonly book: Codebook,
  points: F64 = 0.0,
  costs: Map<MixUp, F64> = Map(),
}

type BetPosition = Int where 0 <= it < wagers.bets.size

// What the partner does when it hears some pattern.
type Response { bet: BetPosition?, read_as: Description? }

pub fn Trial.new(sea: Sea, book: Codebook) -> Trial { Trial { sea, book } }

pub fn Trial.add(edit self, partners: Hand) {
  claim never panics except ["deep recursion"]

  outlook = Outlook(partners, @book)
  responses = Map.of(patterns.all, received => {
    belief = outlook.hear(@sea, received)
    (received, Response { bet: belief.best_bet(), read_as: belief.readings().first()?.description })
  })

  deals = sample_size * outlook.prospects.sum(prospect => prospect.hands)
  for prospect in outlook.prospects {
    @add_line(prospect, responses, F64(deals_per_voyage) / F64(deals))
  }
}

fn Trial.add_line(edit self, prospect: Prospect, responses: Map<Pattern, Response>, weight: F64) {
  (meant, sent) = (prospect.line.description, prospect.line.pattern)
  understood = points_for(prospect.best_bet(), prospect)
  for received, response in responses {
    if received.size != sent.size { continue }
    share = weight * F64(@sea.likelihood(sent, received)) / F64(seas.certain)
    scored = points_for(response.bet, prospect)
    @points += share * scored
    cost = share * (understood - scored)
    @costs.get_or_insert(MixUp { meant, sent: copy sent, read_as: response.read_as }, 0.0) += cost
  }
}

fn points_for(bet: BetPosition?, prospect: Prospect) -> F64 {
  if bet is some(at) { F64(prospect.points[at]) } else { 0.0 }
}

pub fn Trial.rating(self) -> Int { @points.round().to_int() else panic("points are finite") }

// The mix-ups that cost at least a tenth of a point, costliest first.
pub fn Trial.costliest(self) -> List<(MixUp, F64)> {
  @costs.map((mix_up, cost) => (mix_up, cost)).filter(row => row.1 >= 0.1).sorted_by(row => -row.1)
}
