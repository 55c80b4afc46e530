import widgets/dialog
import widgets/shortcuts { Command }
import widgets/toasts
import widgets/tooltips
import ./desk
import ./hand
import ./rules/journal { Evening }
import ./views/board { Board }
import ./views/chances { ChancesPanel }
import ./views/closing { ClosingPanel }
import ./views/masthead { Masthead }
import ./views/meetings { HouseholdsPanel, MeetingPanel }
import ./views/player_form { PlayerDialog }
import ./views/timetable { Timetable }
import ./views/toolbar { Toolbar }

// A night in play is replaced only after a yes.
claim before desk.replace_night(_) {
  Evening.is_in_play returned false or dialog.confirm returned true
}

type Shortcut = undo | redo | let_go

fn run(shortcut: Shortcut) {
  match shortcut {
    :undo => desk.undo_step()
    :redo => desk.redo_step()
    :let_go => hand.let_go()
  }
}

view Page() {
  var listener = shortcuts.Listener()
  live commands = [
    Command { id: Shortcut.undo, label: "Undo", keys: "mod+z" },
    Command { id: Shortcut.redo, label: "Redo", keys: "mod+shift+z" },
    Command { id: Shortcut.let_go, label: "Let go", keys: "escape" },
  ]

  <div class="app" on.keydown={if @listener.press(event, @commands) is some(id) { run(id) }}>
    <Masthead/>
    if desk.is_save_unreadable {
      <p class="alert warning" role="alert">
        "The saved night couldn't be read, so this is the sample."
      </p>
    }
    <main>
      <section class="bracket dark" aria-label="Bracket">
        <Toolbar/>
        <Board/>
      </section>
      <div class="column questions">
        <ClosingPanel/>
        <HouseholdsPanel/>
        <MeetingPanel/>
      </div>
      <div class="column">
        <Timetable/>
        <ChancesPanel/>
      </div>
    </main>
    <PlayerDialog/>
    <dialog.ConfirmDialog/>
    <toasts.ToastList/>
    <tooltips.Tooltips/>
  </div>
}
