// The housemates who could meet early, and the swaps that would keep them apart.
import icons { Icon }
import ../desk
import ../friends
import ../rules/households { Housemates, Setback, Swap }
import ../rules/odds { Meeting }

pub view HouseholdsPanel() {
  live pairs = households.pairs(desk.night)
  live listed = households.shortlist(desk.night, @pairs)

  <section class="panel" tabindex="-1">
    <h2>"Keep households apart"</h2>
    if @pairs.is_empty() {
      <p class="note">"No two players who are still in share a household."</p>
    } else {
      <ul>
        for pair in @listed key (pair.one, pair.other) {
          <Advice pair={pair}/>
        }
      </ul>
    }
    if @pairs.size > @listed.size {
      <p class="note">
        "And {@pairs.size - @listed.size} more, who can't meet any sooner than the first five."
      </p>
    }
  </section>
}

view Advice(pair: Housemates) {
  one = desk.night.players.get(pair.one) else return
  other = desk.night.players.get(pair.other) else return

  <li class="housemates">
    <button class="link" on.click={friends.compare(pair.one, pair.other)}>
      "{one.name} & {other.name}"
    </button>
    if pair.place.is_empty() {
      <span class="badge success">"Not until the final"</span>
    } else {
      <span class="badge warning">{desk.round_name(pair.place)}</span>
    }
    if desk.night.progress(pair.place) is some(:playing(..)) {
      <p class="note remedy">"Playing each other now."</p>
    } else if not pair.place.is_empty() {
      if households.suggest(desk.night, pair) is some(swap) {
        <Suggestion pair={pair} swap={swap}/>
      } else {
        <p class="note remedy">"No swap of players who haven't started would help."</p>
      }
    }
  </li>
}

fn meeting_after(pair: Housemates, swap: Swap) -> Meeting? {
  var night = copy desk.night
  night.swap(swap.one, swap.other) catch _ { return none }
  odds.meeting(night, pair.one, pair.other)
}

const most_named = 3

fn warning(setback: Setback) -> Text {
  names = [setback.mover, setback.housemate].map(id => desk.night.player(id).name).join(" & ")
  "Brings {names} closer: {desk.round_name(setback.now)} → {desk.round_name(setback.after)}"
}

view Suggestion(pair: Housemates, swap: Swap) {
  live setbacks = households.setbacks(desk.night, swap)

  later = meeting_after(pair, swap) else return

  <p class="remedy">
    // The next suggestion moves up under the pointer, so a double click must not take it too.
    <button
      class="small"
      on.click={if event.click_count <= 1 { desk.make([:swap(swap.one, swap.other)]) }}
    >
      <Icon name={icons.arrow_up_down}/>
      "Swap {desk.section_name(swap.one)} and {desk.section_name(swap.other)}"
    </button>
    <span class="note">"→ {desk.round_name(later.place)}"</span>
    for setback in @setbacks[..min(@setbacks.size, most_named)]
        key (setback.mover, setback.housemate) {
      <span class="price">{warning(setback)}</span>
    }
    if @setbacks.size > most_named {
      <span class="price">"and {@setbacks.size - most_named} more"</span>
    }
  </p>
}
