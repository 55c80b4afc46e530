import ./journal { Change }
import ./samples { half_played_evening }

fn has_effect(evening: Evening, change: Change) -> Bool {
  var after = copy evening
  after.apply(change) catch _ { return false }
  after.night.tree != evening.night.tree
}

test "a start, a result or a reset is offered just when it would be taken" (
  seed: Int,
  is_planning: Bool,
) {
  var evening = half_played_evening(seed)
  if is_planning { evening.apply(:back_to_planning) }
  now = evening.latest
  for place in evening.night.tree.places() {
    takes_result = Side.all.any(side => has_effect(evening, :decide(place, side, now)))
    expect can_decide(evening, place) == takes_result
    expect can_start(evening, place, now) == has_effect(evening, :start(place, now))
    expect can_reset(evening, place) == has_effect(evening, :reset(place))
  }
}
