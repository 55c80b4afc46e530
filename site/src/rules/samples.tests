// Helpers that the tests of the rules share.
import ./bracket { Bracket }
import ./draws
import ./night { Night }
import ./players { Player }

pub fn versus(take top: Bracket, take bottom: Bracket) -> Bracket { :match(top, bottom, :waiting) }

// Writes a bracket as in "((0 1) 2)".
pub fn shape(tree: Bracket) -> Text {
  match tree {
    :seat(id) => "{id}"
    :match(top, bottom, _) => "({shape(top)} {shape(bottom)})"
  }
}

// Players 0, 1, 2 and so on, seeded in that order.
pub fn night_of(count: Int) -> Night {
  draws.opening_night(List.filled_by(count, id => Player { name: "P{id}", rating: 2000 - 20 * id }))
}

// A night of any shape, in which each pick adds a player against some section.
pub fn grown_night(picks: [u8]) -> Night {
  var night = night_of(2)
  for number, pick in picks {
    places = night.tree.places()
    player = Player { name: "N{number}", rating: 1000 + 4 * Int(pick), household: "H{pick % 3}" }
    night.add(player, places[Int(pick) % places.size])
  }

  night
}
