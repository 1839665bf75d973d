// Copying a line of the player's own for the other suits.
import ./cards { Suit }
import ./conditions { Condition, Count, count_of }
import ./descriptions { Own }

must not panic

// In the order of the suits. There are none unless it has a condition on exactly one suit.
pub fn copies_of(original: Own) -> List<Own> {
  from = original.only_suit() else return []
  Suit.all.filter(to => to != from).map(to => copy_for(original, from, to))
}

fn copy_for(original: Own, from: Suit, to: Suit) -> Own {
  moved = original.conditions.map(it => Condition { ..it, count: counterpart(it.count, from, to) })
  // allow(slow-guard): There are at most four conditions.
  Own(renamed(original.name, from, to), moved)
}

fn counterpart(count: Count, from: Suit, to: Suit) -> Count {
  changes_color = is_black(from) != is_black(to)
  match count {
    :spades | :hearts | :clubs | :diamonds => count_of(to)
    :black if changes_color => :red
    :red if changes_color => :black
    else => count
  }
}

fn is_black(suit: Suit) -> Bool { suit is :spades | :clubs }

fn renamed(name: Str, from: Suit, to: Suit) -> Text {
  swapped = name.replace(from.name, to.name).replace(capitalized(from), capitalized(to))
  if swapped == name { "{name} {to.symbol()}" } else { swapped }
}

table capitalized(suit: Suit) -> Str {
  :spades   => "Spades"
  :hearts   => "Hearts"
  :clubs    => "Clubs"
  :diamonds => "Diamonds"
}
