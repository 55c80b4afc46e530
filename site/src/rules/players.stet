import json { Json }
import unicode

pub type Name = Text where not it.is_blank(), "Give the player a name."
pub type Rating = Int where 0 <= it <= 4000, "A rating is from 0 to 4000."

pub const usual_rating = 1500

// A blank household means that the player came alone.
pub data Player { name: Name, rating: Rating = usual_rating, household: Text = "" }
pub Player is Json

// The two ways to tell whether names are the same. Case counts in neither.
pub type NameRule =
  // For a list, Add player and Edit. Any run of spaces, of any kind, counts as one.
  | for_new_entries
  // The looser one, which is all that a saved night is held to. The spaces inside a name count,
  // since the page once took "Ana Lee" with two spaces for someone else.
  | for_old_saves

pub fn is_same_name(one: Str, other: Str, rule: NameRule) -> Bool {
  match rule {
    :for_new_entries => without_case_or_spacing(one) == without_case_or_spacing(other)
    :for_old_saves => unicode.name_key(one) == unicode.name_key(other)
  }
}

// What households are compared by. No save is refused for them, so they need only the one rule.
pub fn Player.household_key(self) -> Text { without_case_or_spacing(@household) }

fn without_case_or_spacing(text: Str) -> Text { unicode.words(unicode.name_key(text)).join(" ") }
