// Copying a line of the player's own for the other suits.
import ./cards { Card, Hand, Suit }
import ./codebook { Codebook, max_lines }
import ./conditions { Condition, Count, count_of }
import ./descriptions { Description, Own, Tally }
import ./refusals { Refusal, is_allowed_beside, refusal_beside }
import ./suit_names { renamed }

part paired_hands

must not panic

// Something that keeps a line from being copied.
pub type Obstacle = no_room | refused(name: Text, refusal: Refusal)

// Adds all the copies just below the original, or none if there's any obstacle.
pub fn add_copies(edit book: Codebook, original: Own) {
  spec before = (old book).lines
  spec copies = copies_of(original)

  // The lines that were there stay as they were, in the same order, on each side of the copies.
  claim if (old book).position_of(:own(original)) is some(at) and can_copy(old book, original) {
    book.lines[..at + 1] == before[..at + 1]
      and book.lines[at + 1 + copies.size..] == before[at + 1..]
      and every added, made in copies {
        book.lines[at + 1 + added].description == :own(made)
          and has_own_pattern(book, at + 1 + added)
      }
  } else {
    book == old book
  }

  at = book.position_of(:own(original)) else return
  if not obstacles(book, original).is_empty() { return }
  for added, made in copies_of(original) {
    invariant book.lines[..at + 1] == before[..at + 1]
    invariant book.lines[at + 1 + added..] == before[at + 1..]
    invariant every done in 0..added { book.lines[at + 1 + done].description == :own(copies[done]) }
    invariant every done in 0..added { has_own_pattern(book, at + 1 + done) }
    invariant every line in book.lines { beside(old book, copies[..added]).has(line.description) }

    // `obstacles` has checked this copy against every line that's there by now, so it goes in.
    prove is_allowed_beside(:own(made), beside(old book, copies[..added]))
    book.insert(at + 1 + added, :own(made))
  }
}

spec fn has_own_pattern(book: Codebook, at: Int) -> Bool {
  every other, line in book.lines { other == at or line.pattern != book.lines[at].pattern }
}

spec fn can_copy(book: Codebook, original: Own) -> Bool {
  copies = copies_of(original)
  book.lines.size + copies.size <= 30
    and every at, made in copies { is_allowed_beside(:own(made), beside(book, copies[..at])) }
}

// What a copy has to differ from.
spec fn beside(book: Codebook, earlier: [Own]) -> [Description] {
  book.lines.map(line => line.description) + earlier.map(made => Description.own(made))
}

// Each copy is checked as a draft would be, beside the code's lines and the copies before it.
pub fn obstacles(book: Codebook, original: Own) -> List<Obstacle> {
  claim result.is_empty() == can_copy(book, original)

  copies = copies_of(original)
  var found = List<Obstacle>(), others = book.lines.map(line => line.description)
  if book.lines.size + copies.size > max_lines { found.push(:no_room) }
  for at, made in copies {
    invariant others == beside(book, copies[..at])

    if refusal_beside(:own(made), others) is some(refusal) {
      found.push(:refused(made.name, refusal))
    }

    others.push(:own(made))
  }

  found
}

// In the order of the suits. There are none unless it has a condition on exactly one suit.
pub fn copies_of(original: Own) -> List<Own> {
  claim result.size == if original.only_suit() is none { 0 } else { 3 }

  from = original.only_suit() else return []
  other_suits(from).map(to => copy_for(original, from, to))
}

fn other_suits(suit: Suit) -> List<Suit> { Suit.all.filter(other => other != suit) }

fn copy_for(original: Own, from: Suit, to: Suit) -> Own {
  proved require original.only_suit() == from
  claim every hand: Tally {
    hand.fits(:own(result)) == original.conditions.all(
      it => it.least <= counterpart(it.count, from, to).held_in(hand) <= it.most
    )
  }

  moved = original.conditions.map(it => Condition { ..it, count: counterpart(it.count, from, to) })

  // allow(slow-guard): There are at most four conditions.
  Own(renamed(original.name, from, to), moved)
}

fn counterpart(count: Count, from: Suit, to: Suit) -> Count {
  changes_color = is_black(from) != is_black(to)
  match count {
    :spades | :hearts | :clubs | :diamonds => count_of(to)
    :black if changes_color => :red
    :red if changes_color => :black
    else => count
  }
}

fn is_black(suit: Suit) -> Bool { suit is :spades | :clubs }
