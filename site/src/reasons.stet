// The words in which the page says why a line can't be saved, added or copied.
import ./rules/codebook { max_lines }
import ./rules/copies { Obstacle }
import ./rules/names { max_name_length }
import ./rules/refusals { Refusal }

pub fn for_refusal(refusal: Refusal) -> Text {
  match refusal {
    :line_changed =>
      "This line has changed in another tab since you opened it, so your draft can’t replace it."
    :code_full => "This code is full, at {max_lines} lines. Remove one to add another."
    :no_name => "Give it a name."
    :long_name => "A name can have at most {max_name_length} characters."
    :name_taken(:own(other)) => "Another line of this code is named “{other.name}”."
    :name_taken(preset) => "One of the game’s descriptions is named “{preset.title()}”."
    :no_hand => "No hand fits these conditions."
    :same_hands(twin) => "Exactly the same hands fit “{twin.title()}”."
  }
}

pub fn for_obstacle(obstacle: Obstacle) -> Text {
  match obstacle {
    :no_room => "There’s no room for three more lines, since a code holds {max_lines}."
    :refused(name, :long_name) => "“{name}” has {names.length_of(name)} characters, and a name can have at most {max_name_length}."
    :refused(name, :name_taken(_)) => "The name “{name}” is taken."
    :refused(name, :same_hands(twin)) =>
      "“{name}” would fit exactly the same hands as “{twin.title()}”."
    :refused(name, other) => "“{name}”: {for_refusal(other)}"
  }
}
