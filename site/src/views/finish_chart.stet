// How the simulated finishing times fall on either side of closing time.
import ../rules/bracket { Minute }
import ../words { clock }

// Each bar is for the `step` minutes up to its `end`.
data Bar { key end: Minute, nights: Int }

// The bars are counted from closing time, so that none has both early and late nights in it.
fn bars(finishes: [Minute], closes: Minute) -> List<Bar> {
  first = min(finishes.min() else closes, closes - 10)
  last = max(finishes.max() else closes, closes + 10)
  step = (last - first).ceil_div(24)
  var found = List<Bar>()
  for index in (first - closes).floor_div(step)..=(last - closes).ceil_div(step) {
    end = closes + index * step
    found.push(Bar { end, nights: finishes.count(finish => end - step < finish <= end) })
  }

  found
}

test "each night is in one bar, on the right side of closing time" {
  found = bars([3, 50, 99, 100, 101, 177], 100)
  expect found.filter(bar => bar.end <= 100).sum(bar => bar.nights) == 4
  expect found.filter(bar => bar.end > 100).sum(bar => bar.nights) == 2
}

pub view FinishChart(finishes: [Minute], closes: Minute) {
  drawn = bars(finishes, closes)
  tallest = max(drawn.map(bar => bar.nights).max() else 0, 1)
  closing_at = 100.0 * F64(drawn.count(bar => bar.end <= closes)) / F64(drawn.size)

  <div role="img" aria-label="The spread of finishing times around closing time">
    <div class="bars">
      for bar in drawn {
        <i
          class.late={bar.end > closes}
          style.height="{100.0 * F64(bar.nights) / F64(tallest)}%"
        ></i>
      }
      <span class="closing" class.on-left={closing_at > 50.0} style.left="{closing_at}%">
        <span>"Closes {clock(closes)}"</span>
      </span>
    </div>
    <div class="ends">
      <span>{clock(drawn[0].end)}</span>
      <span>{clock(drawn[drawn.size - 1].end)}</span>
    </div>
  </div>
}
