// What the partner can wager on, and what it pays.
import json { Json }
import ./cards { Deal, Group }

pub const loss = 20

// A wager that the two hands hold at least so many cards of a group between them.
pub data Bet { group: Group, at_least: u8, prize: u8 }
pub type Wager = pass | bet(Bet)

pub const max_payout = 255
pub type Payout = Int where -loss <= it <= max_payout

pub Bet is Json
pub Wager is Json

pub const bets: List<Bet> = Group.all.flat_map(bets_on)

pub fn bets_on(group: Group) -> List<Bet> {
  rungs: List<(u8, u8)> = match group {
    :spades | :hearts | :clubs | :diamonds => [(5, 20), (6, 40), (7, 80)]
    :high | :low => [(8, 10), (9, 25), (10, 50)]
  }

  rungs.map(((at_least, prize)) => Bet { group, at_least, prize })
}

pub fn Bet.points_with(self, combined: Int) -> Payout {
  claim result == if combined < @at_least { -20 } else { Int(@prize) }

  if combined >= @at_least { Int(@prize) } else { -loss }
}

pub fn Wager.points(self, deal: Deal) -> Payout {
  // A bet is settled on all fourteen cards.
  claim match self {
    :pass => result == 0
    :bet(bet) =>
      result == bet.points_with((deal.yours + deal.partners).count(card => bet.group.has(card)))
  }

  match self {
    :pass => 0
    :bet(bet) => bet.points_with(deal.combined(bet.group))
  }
}

pub fn Wager.title(self) -> Text {
  match self {
    :pass => "Pass"
    :bet(bet) => "{bet.at_least}+ {bet.group.noun}"
  }
}
