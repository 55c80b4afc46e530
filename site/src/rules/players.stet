import json { Json }
import unicode

pub type Name = Text where not it.is_blank(), "Give the player a name."
pub type Rating = Int where 0 <= it <= 4000, "A rating is from 0 to 4000."

pub const usual_rating = 1500

// A blank household means that the player came alone.
pub data Player { name: Name, rating: Rating = usual_rating, household: Text = "" }
pub Player is Json

// Names that differ only in case or spacing are the same name.
pub fn is_same_name(one: Str, other: Str) -> Bool {
  unicode.name_key(one) == unicode.name_key(other)
}
