// How patterns, descriptions and points are shown, wherever they appear.
import icons { Icon }
import unicode
import ./rules/descriptions { Description }
import ./rules/patterns { Mark, Pattern }
import ./rules/shapes
import ./rules/trials { max_stars }

const mark_pitch = 24

// Any marks that differ from `sent` are picked out.
pub view Marks(pattern: Pattern, sent: [Mark] = []) {
  live width = pattern.size * mark_pitch

  <span class="marks">
    <svg viewBox="0 -11 {@width} 22" width={@width} height="22" aria-hidden="true">
      for at, mark in pattern key at {
        <g transform="translate({at * mark_pitch + mark_pitch / 2} 0)">
          <MarkShape mark={mark} is_flipped={sent.get(at) == mark.flipped()}/>
        </g>
      }
    </svg>
    <span class="sr-only">{patterns.spoken(pattern)}</span>
  </span>
}

// A flipped mark has a wave under it, for people who can't tell its color.
pub view MarkShape(mark: Mark, is_flipped: Bool) {
  live width = if mark == :dash { 20 } else { 8 }

  <rect
    class="mark {mark.name}"
    class.flipped={is_flipped}
    x={-@width / 2}
    y="-4"
    width={@width}
    height="8"
    rx="4"
  />
  if is_flipped { <path class="ripple" d="M-8 9q2-3 4 0t4 0t4 0t4 0"/> }
}

pub view Meaning(description: Description, is_explained: Bool = false) {
  <span class="meaning">
    <Emblem description={description}/>
    <span>
      <span class="title">{description.title()}</span>
      if is_explained { <small>{description.meaning()}</small> }
    </span>
  </span>
}

pub view Emblem(description: Description) {
  live icon = match description {
    :long_spades | :very_long_spades | :no_spades => icons.spade
    :long_hearts | :very_long_hearts | :no_hearts => icons.heart
    :long_clubs | :very_long_clubs | :no_clubs => icons.club
    :long_diamonds | :very_long_diamonds | :no_diamonds => icons.diamond
    :mostly_high | :nearly_all_high => icons.crown
    :mostly_low | :nearly_all_low => icons.arrow_big_down
    :mostly_black | :mostly_red => icons.circle
    :balanced => icons.equal
    :anything => icons.asterisk
    :own(_) => none
  }

  if @icon is some(icon) {
    <span class="emblem" data-description={description.name}><Icon name={icon}/></span>
  } else if description is :own(own) and own.only_suit() is some(suit) {
    <span class="emblem own" aria-hidden="true">
      <span>
        {unicode.first_graphemes(own.name, 1)}<span class="suit {suit.name}">{suit.symbol()}</span>
      </span>
    </span>
  } else {
    // There's room for two letters, or one wide character such as an emoji.
    <span class="emblem own" aria-hidden="true">
      {unicode.truncate(description.title(), 2, ellipsis: "")}
    </span>
  }
}

pub view Points(points: Int) {
  <span class="points" class.gain={points > 0} class.loss={points < 0}>{signed(points)}</span>
}

pub fn signed(points: Int) -> Text {
  if points > 0 { "+{points}" } else if points < 0 { "−{-points}" } else { "0" }
}

pub fn share_of_hands(hands: Int) -> Text {
  percent = (100.0 * F64(hands) / F64(shapes.possible_hands)).to_fixed(1)
  if hands > 0 and percent == "0.0" { "<0.1% of hands" } else { "{percent}% of hands" }
}

expect [0, 1, 1_682, 1_683].map(share_of_hands)
  == ["0.0% of hands", "<0.1% of hands", "<0.1% of hands", "0.1% of hands"]

pub view Bar(percent: Int) {
  <span class="bar" aria-hidden="true"><span style.width="{percent}%"></span></span>
}

pub view Stars(count: Int) {
  <span class="stars" role="img" aria-label="{count} of {max_stars} stars">
    for at in 0..max_stars {
      <span class.earned={at < count}><Icon name={icons.star}/></span>
    }
  </span>
}
