// Why a line can't go into a code. Drafts and copies are both checked here.
import ./descriptions { Description }
import ./extents { fit_same_hands, fits_some_hand }
import ./names { is_named, max_name_length }

must not panic

pub type Refusal =
  | line_changed
  | code_full
  | no_name
  | long_name
  | name_taken(Description)
  | no_hand
  | same_hands(Description)

// Why a description's name or hands keep it out of a code that has these others.
pub fn refusal_beside(description: Description, others: [Description]) -> Refusal? {
  claim (result is none) == is_allowed_beside(description, others)
  claim if result is some(:same_hands(twin)) {
    others.has(twin) and fit_same_hands(twin, description)
  }

  name = description.title()
  if names.looks_blank(name) { return :no_name }
  if names.length_of(name) > max_name_length { return :long_name }
  if names.namesake_of(name, others) is some(namesake) { return :name_taken(namesake) }
  if not fits_some_hand(description) { return :no_hand }
  :same_hands(try others.first_where(other => fit_same_hands(other, description)))
}

pub spec fn is_allowed_beside(description: Description, others: [Description]) -> Bool {
  name = description.title()
  names.is_allowed_alone(name) and fits_some_hand(description) and every other in others {
    not (is_named(other, name) or fit_same_hands(other, description))
  }
}
