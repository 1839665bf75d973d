// What a line's name must be, whether it's written or copied. A saved game's names aren't checked.
import unicode
import ./descriptions { Description, presets }

must not panic

pub const max_name_length = 24

pub fn looks_blank(name: Str) -> Bool { comparison_key(name).is_empty() }

// Characters are counted as they're seen, so an emoji or an accented letter is one.
pub fn length_of(name: Str) -> Int { unicode.grapheme_count(name) }

// The description that already has this name, among the twenty or else these others.
pub fn namesake_of(name: Str, others: [Description]) -> Description? {
  if presets.first_where(preset => is_named(preset, name)) is some(preset) { return preset }
  others.first_where(other => is_named(other, name))
}

pub fn is_named(description: Description, name: Str) -> Bool {
  comparison_key(description.title()) == comparison_key(name)
}

// This ignores case, invisible characters, and the kind and number of spaces between words.
fn comparison_key(name: Str) -> Text {
  visible = unicode.split_where(name, unicode.is_default_ignorable).join("")
  unicode.name_key(unicode.words(visible).join(" "))
}

// Whether a name is allowed in a code where no other line has it.
pub spec fn is_allowed_alone(name: Str) -> Bool {
  not comparison_key(name).is_empty()
    and unicode.grapheme_count(name) <= 24
    and every preset in presets { not is_named(preset, name) }
}
