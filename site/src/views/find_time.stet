// What would save a night that's likely to run late.
import icons { Icon }
import ../desk
import ../rules/offers { Remedy }
import ../words { clock, percent }

// Each offer takes several forecasts to find, so they're only worked out while they're shown.
pub view FindTime() {
  var is_asked = false

  <div class="row">
    <button id="find-time" class="small" on.click={@is_asked = true}>
      <Icon name={icons.timer}/>"Find time"
    </button>
    if @is_asked {
      <button
        class="small ghost end"
        on.click={
          @is_asked = false
          Window.focus("find-time")
        }
      >
        "Hide offers"
      </button>
    }
  </div>
  if @is_asked { <Offers/> }
}

fn label(remedy: Remedy) -> Text {
  match remedy {
    :add_tables(count) => "Add {count.with_noun("table", "tables")}"
    :cut_breaks(rest) => "Cut breaks to {rest} min"
    :shorten(minutes) => "Take {minutes} min off each match"
  }
}

view Offers() {
  live found = offers.find_time(desk.evening, desk.now)

  if @found.is_empty() {
    <p class="note" role="status">"No single change is enough."</p>
  } else {
    <ul>
      for offer in @found {
        chance = offer.outlook.chance_by(desk.evening.closes())
        <li class="offer">
          <button class="small" on.click={desk.make([offer.change])}>{label(offer.remedy)}</button>
          <span class="note">
            "Likely finish {clock(offer.outlook.likely_finish())} · {percent(chance)} in time"
          </span>
        </li>
      }
    </ul>
  }
}
