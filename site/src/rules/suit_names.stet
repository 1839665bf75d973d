// What a line's copy for another suit is called.
import unicode
import ./cards { Suit }
import ./conditions { count_of }

must not panic

// Swaps each mention of one suit for the other, or adds the other's symbol if there's none. The
// name is read once, from the left, so that what's been swapped in is never read again.
pub fn renamed(name: Str, from: Suit, to: Suit) -> Text {
  var swapped = "", rest = name, follows_letter = false
  loop {
    decreases rest.size

    if swap_word(rest, from, to, follows_letter) is some((word, after)) {
      swapped.add(word)
      (rest, follows_letter) = (after, true)
      continue
    }

    next = rest.next_char() else break
    swapped.push_char(next)
    if not is_accent(next) { follows_letter = unicode.is_letter(next) }
  }

  swapped = swapped.replace(from.symbol(), to.symbol())
  if swapped == name { "{name} {to.symbol()}" } else { swapped }
}

// If the text begins with one suit's word, this is the other's in the same form, and what follows.
fn swap_word(text: Str, from: Suit, to: Suit, follows_letter: Bool) -> (Text, Str)? {
  (old_noun, new_noun) = (count_of(from), count_of(to))
  for case in Case.all {
    if text.strip_prefix(case.of(old_noun.plural)) is some(after) {
      return (case.of(new_noun.plural), after)
    }

    // A singular has to stand alone, since it may be part of a word such as "Hearty".
    after = text.strip_prefix(case.of(old_noun.singular)) else continue
    if not follows_letter and not continues_word(after) {
      return (case.of(new_noun.singular), after)
    }
  }

  none
}

fn continues_word(take text: Str) -> Bool {
  text.next_char() is some(next) and (unicode.is_letter(next) or is_accent(next))
}

// An accent that's typed on its own is part of the character before it.
fn is_accent(char: Char) -> Bool { unicode.mark_category(char) is not none }

type Case = lower | capitalized | capitals

fn Case.of(self, word: Str) -> Text {
  match self {
    :lower => word
    :capitalized => word.replace_first(word.first_chars(1), word.first_chars(1).upper_ascii())
    :capitals => word.upper_ascii()
  }
}
