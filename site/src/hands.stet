// Playing cards.
import ./rules/cards { Card, Group, Suit }

// Each is drawn in a square from -10 to 10.
table outline(suit: Suit) -> Literal {
  :spades   => "M0-10C3-5 9-2 9 3a4.2 4.2 0 0 1-7.8 2Q1.5 8 3.5 10h-7Q-1.5 8-1.2 5A4.2 4.2 0 0 1-9 3C-9-2-3-5 0-10Z"
  :hearts   => "M0 10C-3 5-9.5 1-9.5-4A4.8 4.8 0 0 1 0-5A4.8 4.8 0 0 1 9.5-4C9.5 1 3 5 0 10Z"
  :clubs    => "M-2.8-2A4.5 4.5 0 1 1 2.8-2A4.5 4.5 0 1 1 1.2 4Q1.5 8 3.5 10h-7Q-1.5 8-1.2 4A4.5 4.5 0 1 1-2.8-2Z"
  :diamonds => "M0-10Q3.5-4.5 8 0Q3.5 4.5 0 10Q-3.5 4.5-8 0Q-3.5-4.5 0-10Z"
}

// The cards of the `counted` group stand out from the rest.
pub view OpenHand(label: Str, hand: [Card], counted: Group? = none) {
  <ul class="hand" aria-label={label}>
    for card in hand key card.title() {
      is_counted = counted.map(group => group.has(card))
      <li class.counted={is_counted == true} class.idle={is_counted == false}>
        <Face card={card}/>
        <span class="sr-only">{card.title()}</span>
      </li>
    }
  </ul>
}

pub view HiddenHand(label: Str) {
  <div class="hand" role="img" aria-label="{label}, face down">
    for _ in 0..cards.hand_size {
      <div><Back/></div>
    }
  </div>
}

view Face(card: Card) {
  <svg viewBox="0 0 60 86" class="face {card.suit.name}" aria-hidden="true">
    <rect class="paper" width="60" height="86" rx="6"/>
    if card.rank.is_high {
      <path class="crown" d="M34 21l-2-12 6 5 4-7 4 7 6-5-2 12Z"/>
    }
    <text x="6" y="23">{card.rank.label}</text>
    <path d={outline(card.suit)} transform="translate(29 55) scale(1.8)"/>
  </svg>
}

view Back() {
  <svg viewBox="0 0 60 86" aria-hidden="true">
    <rect class="back" width="60" height="86" rx="6"/>
    <rect class="trim" x="5" y="5" width="50" height="76" rx="3"/>
    <circle class="trim" cx="30" cy="30" r="3.5"/>
    <path class="trim" d="M30 33.5V58M24 39h12M18 47q2 11 12 11t12-11"/>
  </svg>
}
