import widgets/dialog
import widgets/toasts
import widgets/tooltips
import ./desk
import ./hand
import ./keys { Shortcut, shortcut_for }
import ./rules/journal { Evening }
import ./views/board { Board }
import ./views/chances { ChancesPanel }
import ./views/closing { ClosingPanel }
import ./views/households { HouseholdsPanel }
import ./views/masthead { Masthead }
import ./views/meetings { MeetingPanel }
import ./views/player_form { PlayerDialog }
import ./views/timetable { Timetable }
import ./views/toolbar { Toolbar }

// A night in play is replaced only after a yes.
claim before desk.replace_night(_) {
  Evening.is_in_play returned false or dialog.confirm returned true
}

fn run(shortcut: Shortcut) {
  match shortcut {
    :undo => desk.undo_step()
    :redo => desk.redo_step()
    :let_go => hand.let_go()
  }
}

view Page() {
  <div class="app" on.keydown={if shortcut_for(event) is some(shortcut) { run(shortcut) }}>
    <Masthead/>
    if desk.is_save_unreadable {
      <p class="alert warning" role="alert">
        "The saved night couldn't be read, so this is the sample."
      </p>
    }
    <main>
      <section class="bracket dark" aria-label="Bracket">
        <Toolbar/>
        <Board/>
      </section>
      <div class="column questions">
        <ClosingPanel/>
        <HouseholdsPanel/>
        <MeetingPanel/>
      </div>
      <div class="column">
        <Timetable/>
        <ChancesPanel/>
      </div>
    </main>
    <PlayerDialog/>
    <dialog.ConfirmDialog/>
    <toasts.ToastList/>
    <tooltips.Tooltips/>
  </div>
}
