// The dialog that replaces the night with one for a typed or pasted list of players.
import widgets/dialog
import ../desk
import ../friends
import ../rules/journal { Journal }
import ../rules/players { Player }
import ../rules/sign_up { read_roster }
import ../sample { sample_night }

pub view NewNightDialog(on.close) {
  var list = ""
  var problem: Text? = none

  action open(roster: List<Player>) {
    skip if running

    if desk.evening.is_in_play() {
      is_sure = await dialog.confirm(
        "Replace the night in play?",
        detail: "Its players and results will go. Undo can bring them back, but not after a reload.",
        accept: "Replace it",
        decline: "Keep playing",
        is_destructive: true,
      )
      if not is_sure { return }
    }

    fresh = Journal {
      roster,
      changes: [
        :set_tables(desk.night.tables),
        :set_hours(desk.evening.hours),
        :set_pace(desk.evening.pace),
      ],
    }

    if not desk.replace_night(fresh) { return }
    friends.compare(none, none)
    await on.close()
  }

  fn draw_bracket() {
    roster = read_roster(@list) catch mistake {
      @problem = mistake.reason
      return
    }

    open(roster)
  }

  <dialog.AlertDialog aria-label="Who's playing?" on.close={on.close()}>
    <form on.submit={draw_bracket()}>
      <h2>"Who's playing?"</h2>
      <label>
        "Name, rating and household, one player to a line"
        <textarea
          aria-label="Players"
          autofocus
          placeholder="Mina, 1840, Park\nDmitri, 1790\nWalt"
          style.min-height="12rem"
          value={edit @list}
          on.input={@problem = none}
        ></textarea>
        <small>
          "Only the name is needed. This replaces the players and results, and keeps the shop's tables and hours."
        </small>
      </label>
      if @problem is some(reason) { <p class="danger" role="alert">{reason}</p> }
      <footer>
        <button type="button" class="ghost" on.click={open(sample_night().roster)}>
          "Use the sample"
        </button>
        <button type="button" on.click={on.close()}>"Cancel"</button>
        <button class="primary">"Draw the bracket"</button>
      </footer>
    </form>
  </dialog.AlertDialog>
}
