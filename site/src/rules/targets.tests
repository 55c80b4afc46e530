import ./samples { grown_night }

test "a challenge sets a section against all that's left of its target" (picks: [u8; 4]) {
  night = grown_night(picks)
  for from in night.tree.places() {
    movers = night.tree.at(from)?.players() else []
    for target in targets_for(night.tree, from).filter(it => it.landing == :challenge) {
      rivals = (night.tree.at(target.place)?.players() else []).filter(id => not movers.has(id))
      var after = copy night
      after.move(from, target.place)
      expect after.tree.places().any(place => {
        some(:match(top, bottom, ..)) = after.tree.at(place) else return false
        top.players() == rivals and bottom.players() == movers
      })
    }
  }
}

test "a bye takes exactly one match off a player's road" (picks: [u8; 6]) {
  night = grown_night(picks)
  for id, seat in night.tree.seats() {
    target = bye_target(night.tree, seat) else continue
    var after = copy night
    after.move(seat, target.place)
    expect after.tree.seats().get(id)?.size == seat.size - 1
  }
}
