// The two players whose meeting is traced on the bracket.
import ./desk
import ./rules/bracket { Place, PlayerId }
import ./rules/odds

var chosen: (PlayerId?, PlayerId?) = (none, none)

pub live first = if_present(@chosen.0)
pub live second = if_present(@chosen.1)

pub live meeting = if @first is some(one) and @second is some(other) {
  odds.meeting(desk.night, one, other)
} else {
  none
}

live seats = desk.night.tree.seats()

fn if_present(id: PlayerId?) -> PlayerId? {
  if desk.night.players.has(try id) { id } else { none }
}

pub fn compare(one: PlayerId?, other: PlayerId?) { @chosen = (one, other) }

// The pair is the last two players who were clicked.
pub fn include(id: PlayerId) {
  if id == @first or id == @second { return }
  previous = if @second is none { @first } else { @second }
  if previous is none { compare(id, none) } else { compare(previous, id) }
}

// Whether the line out of this section is on either player's way to their meeting.
pub fn is_traced(place: Place) -> Bool {
  junction = @meeting?.place else return false
  place.size > junction.size
    and @seats.any((id, seat) => (id == @first or id == @second) and seat.starts_with(place))
}
