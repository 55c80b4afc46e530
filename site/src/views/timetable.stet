// Which match is on which table, and when.
import ../desk
import ../hand
import ../layout { Node }
import ../rules/bracket { Minute, Side }
import ../rules/journal { Evening }
import ../rules/pacing { Pace }
import ../rules/schedule { Booking, booking, end_of }
import ../rules/stages { has_kept_length }
import ../words { clock, duration }

// The stretch of time that's drawn.
data Axis { from: Minute, to: Minute }

fn Axis.percent(self, minute: Minute) -> F64 { 100.0 * F64(minute - @from) / F64(@to - @from) }

fn Axis.ticks(self) -> List<Minute> {
  step = if @to - @from < 30 { 5 } else { 30 * (@to - @from).ceil_div(30 * 8) }
  first = @from.ceil_div(step)
  List.filled_by(@to.ceil_div(step) - first, index => (first + index) * step)
}

// It's never under ten minutes long, even if the matches took no time.
fn axis_around(bookings: [Booking], closes: Minute, shows_closing: Bool) -> Axis {
  from = min(bookings.map(it => it.from).min() else closes, closes - 10)
  reach = if shows_closing { closes } else { from + 10 }
  last = max(bookings.map(it => it.to).max() else reach, reach)
  Axis { from, to: last + (last - from).ceil_div(20) }
}

fn lengths(pace: Pace) -> Text {
  usual = duration(pace.usual)
  match (pace.semifinal.map(it => duration(it)), pace.final.map(it => duration(it))) {
    (none, none) => "each match takes exactly {usual}"
    (some(semifinal), none) => "a semifinal takes exactly {semifinal} and any other match {usual}"
    (none, some(final)) => "the final takes exactly {final} and any other match {usual}"
    (some(semifinal), some(final)) =>
      "a semifinal takes exactly {semifinal}, the final {final} and any other match {usual}"
  }
}

fn caption(evening: Evening) -> Text {
  pace = evening.pace
  breaks = if pace.rest > 0 { ", with breaks of {duration(pace.rest)}" } else { "" }
  var said = "The plan if {lengths(pace)}{breaks}. "
  if has_kept_length(evening) {
    said += "A match that's being played keeps the length that it started with. "
  }

  said + "The likely finish lets their lengths vary, so it can differ."
}

pub view Timetable() {
  live booked = desk.board.nodes.values()
    .filter_map(node => some((node, try booking(desk.schedule, node.place))))
  live closes = desk.evening.closes()
  live spare = @closes - (end_of(desk.schedule) else panic("a plan reaches the end of the final"))

  // A closing time that's far off would squeeze the slots.
  live shows_closing = @spare <= 60
  live axis = axis_around(@booked.map(it => it.1), @closes, @shows_closing)
  live tables_used = @booked.map(it => it.1.table).max() else 0

  <section class="panel">
    <h2>"At the tables"</h2>
    <p id="caption" class="note">{caption(desk.evening)}</p>
    if @booked.is_empty() { <p>"Every match was decided without a table."</p> }
    <div class="scroller" hidden={@booked.is_empty()}>
      <div class="plan" style.min-width="{max(46, 2 * @booked.size / max(@tables_used, 1))}rem">
        for tick in @axis.ticks() {
          <span class="tick" style.left="{@axis.percent(tick)}%"><span>{clock(tick)}</span></span>
        }
        for table in 1..=@tables_used {
          <div class="lane" data-table="{table}">
            <b>"Table {table}"</b>
            for (node, slot) in @booked.sorted_by(it => it.1.from) key node.place {
              if slot.table == table {
                <Slot node={node} slot={slot} axis={@axis} closes={@closes}/>
              }
            }
          </div>
        }
        if @shows_closing {
          <span class="marker closes" style.left="{@axis.percent(@closes)}%">
            <span>"Closing"</span>
          </span>
        }
        if desk.evening.phase != :planning and @axis.from <= desk.now <= @axis.to {
          <span class="marker" style.left="{@axis.percent(desk.now)}%"><span>"Now"</span></span>
        }
      </div>
    </div>
    if not @shows_closing {
      <p id="far-closing" class="note">
        "The shop closes at {clock(@closes)}, {duration(@spare)} after the plan ends."
      </p>
    }
  </section>
}

view Slot(node: Node, slot: Booking, axis: Axis, closes: Minute) {
  progress = desk.night.progress(node.place) else return
  who = Side.all.map(side => desk.entrant_name(node.side(side))).join(" v ")
  label = "Match {node.number}, {who}, {clock(slot.from)} to {clock(slot.to)}"

  <button
    class="plain slot {progress.name}"
    class.late={slot.to > closes}
    aria-pressed={hand.selected == node.place}
    aria-label={label}
    data-tip={label}
    style.left="{axis.percent(slot.from)}%"
    style.width="{axis.percent(slot.to) - axis.percent(slot.from)}%"
    on.click={hand.select(node.place)}
  >
    <b>"{node.number}"</b>
    <span>{who}</span>
  </button>
}
