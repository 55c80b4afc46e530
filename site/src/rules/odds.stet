// Winning chances, from Elo ratings and the results so far.
import ./bracket { Bracket, Place, PlayerId, Side }
import ./night { Night }
import ./players { Rating }

// A lead of 400 points is worth odds of ten to one.
pub fn win_chance(rating: Rating, opponent: Rating) -> F64 {
  1.0 / (1.0 + 10.0.pow(F64(opponent - rating) / 400.0))
}

// Each player's chance of coming out of the section. Those who have lost in it are left out.
pub fn chances(night: Night, section: Bracket) -> Map<PlayerId, F64> {
  var found = Map<PlayerId, F64>()
  if section.winner() is some(id) {
    found[id] = 1.0
  } else if section is :match(top, bottom, ..) {
    (upper, lower) = (chances(night, top), chances(night, bottom))
    for id, reaches in upper { found[id] = reaches * chance_against(night, id, lower) }
    for id, reaches in lower { found[id] = reaches * chance_against(night, id, upper) }
  }

  found
}

// The chance of beating an opponent who is drawn with these chances.
fn chance_against(night: Night, id: PlayerId, opponents: Map<PlayerId, F64>) -> F64 {
  rating = night.player(id).rating
  var total = 0.0
  for other, arrives in opponents {
    total += arrives * win_chance(rating, night.player(other).rating)
  }

  total
}

// The chance that whoever comes out of `section` beats whoever comes out of `opponent`.
pub fn section_chance(night: Night, section: Bracket, opponent: Bracket) -> F64 {
  opponents = chances(night, opponent)
  var total = 0.0
  for id, reaches in chances(night, section) {
    total += reaches * chance_against(night, id, opponents)
  }

  total
}

pub data Prospect {
  key id: PlayerId,
  byes: Int,
  // The chance of winning the night, which is none for a player who's out.
  title: F64?,
  // How much of that chance would go if each bye were a match against a random other player.
  owed_to_byes: F64,
}

// From the top of the bracket to the bottom.
pub fn prospects(night: Night) -> List<Prospect> {
  (titles, rounds) = (chances(night, night.tree), night.tree.rounds())
  night.tree.seats().map((id, place) => {
    (title, byes) = (titles.get(id), rounds - place.size)
    survives = chance_against(night, id, everyone_but(night, id)).powi(byes)
    Prospect { id, byes, title, owed_to_byes: (title else 0.0) * (1.0 - survives) }
  })
}

fn everyone_but(night: Night, id: PlayerId) -> Map<PlayerId, F64> {
  others = night.players.keys().filter(other => other != id)
  Map.of(others, other => (other, 1.0 / F64(others.size)))
}

// Two roads to the final join just once, so the earliest that two players can meet is also the
// only match where they can.
pub fn junction(one: [Side], other: [Side]) -> Place {
  claim terminates
  claim never panics
  claim one.starts_with(result) and other.starts_with(result)
  claim result.size == min(one.size, other.size) or one[result.size] != other[result.size]

  var shared = 0
  while shared < min(one.size, other.size) and one[shared] == other[shared] { shared += 1 }
  one[..shared]
}

// `chance` is none once either has lost on the way there.
pub data Meeting { place: Place, chance: F64? }

// It's none unless they're two different players.
pub fn meeting(night: Night, one: PlayerId, other: PlayerId) -> Meeting? {
  seats = night.tree.seats()
  place = junction(try seats.get(one), try seats.get(other))
  some(:match(top, bottom, ..)) = night.tree.at(place) else return none
  var arrivals = chances(night, top)
  for id, chance in chances(night, bottom) { arrivals[id] = chance }
  match (arrivals.get(one), arrivals.get(other)) {
    (some(first), some(second)) => Meeting { place, chance: first * second }
    else => Meeting { place, chance: none }
  }
}
