import json { Json }
import unicode

pub type Name = Text where not it.is_blank(), "Give the player a name."
pub type Rating = Int where 0 <= it <= 4000, "A rating is from 0 to 4000."

pub const usual_rating = 1500

// A blank household means that the player came alone.
pub data Player { name: Name, rating: Rating = usual_rating, household: Text = "" }
pub Player is Json

// What a name or a household is compared by. Case doesn't count, and any run of spaces, of any
// kind, counts as one.
pub fn name_key(name: Str) -> Text { unicode.words(unicode.name_key(name)).join(" ") }

pub fn is_same_name(one: Str, other: Str) -> Bool { name_key(one) == name_key(other) }

// Here the spaces inside a name count too. A saved night is held to no more than this, since it may
// be from when the page took "Ana Lee" with two spaces for someone else.
pub fn is_same_spelling(one: Str, other: Str) -> Bool {
  unicode.name_key(one) == unicode.name_key(other)
}
