// Copying a line of the player's own for the other suits.
import ./cards { Suit }
import ./codebook { Codebook, max_lines }
import ./conditions { Condition, Count, count_of }
import ./descriptions { Description, Own }
import ./drafts { Refusal, refusal_beside }

must not panic

// Something that keeps a line from being copied.
pub type Obstacle = no_room | refused(name: Text, refusal: Refusal)

// Adds all the copies just below the original, or none if there's any obstacle.
pub fn add_copies(edit book: Codebook, original: Own) {
  at = book.position_of(:own(original)) else return
  if not obstacles(book, original).is_empty() { return }
  for added, made in copies_of(original) { book.insert(at + 1 + added, :own(made)) }
}

// Each copy is checked as a draft would be, beside the code's lines and the copies before it.
pub fn obstacles(book: Codebook, original: Own) -> List<Obstacle> {
  copies = copies_of(original)
  var found = List<Obstacle>(), others = book.lines.map(line => line.description)
  if book.lines.size + copies.size > max_lines { found.push(:no_room) }
  for made in copies {
    if refusal_beside(:own(made), others) is some(refusal) {
      found.push(:refused(made.name, refusal))
    }

    others.push(:own(made))
  }

  found
}

// In the order of the suits. There are none unless it has a condition on exactly one suit.
pub fn copies_of(original: Own) -> List<Own> {
  from = original.only_suit() else return []
  Suit.all.filter(to => to != from).map(to => copy_for(original, from, to))
}

fn copy_for(original: Own, from: Suit, to: Suit) -> Own {
  moved = original.conditions.map(it => Condition { ..it, count: counterpart(it.count, from, to) })

  // allow(slow-guard): There are at most four conditions.
  Own(renamed(original.name, from, to), moved)
}

fn counterpart(count: Count, from: Suit, to: Suit) -> Count {
  changes_color = is_black(from) != is_black(to)
  match count {
    :spades | :hearts | :clubs | :diamonds => count_of(to)
    :black if changes_color => :red
    :red if changes_color => :black
    else => count
  }
}

fn is_black(suit: Suit) -> Bool { suit is :spades | :clubs }

fn renamed(name: Str, from: Suit, to: Suit) -> Text {
  swapped = name.replace(from.name, to.name).replace(capitalized(from), capitalized(to))
  if swapped == name { "{name} {to.symbol()}" } else { swapped }
}

table capitalized(suit: Suit) -> Str {
  :spades   => "Spades"
  :hearts   => "Hearts"
  :clubs    => "Clubs"
  :diamonds => "Diamonds"
}
