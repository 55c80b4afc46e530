import icons { Icon }
import ../desk
import ./clock { NightControls }

pub view Masthead() {
  <header class="masthead">
    <hgroup>
      <h1>"Knockout Night"</h1>
      <p>
        "{desk.night.players.size} players · {desk.night.tables.with_noun("table", "tables")} · "
        {desk.board.rounds.with_noun("round", "rounds")}
      </p>
    </hgroup>
    <div class="row">
      <UndoButtons/>
    </div>
    <div class="row"><NightControls/></div>
  </header>
}

view UndoButtons() {
  <button
    class="ghost icon"
    aria-label="Undo"
    data-tip="Undo"
    disabled={not desk.can_undo}
    on.click={desk.undo_step()}
  >
    <Icon name={icons.undo_2}/>
  </button>
  <button
    class="ghost icon"
    aria-label="Redo"
    data-tip="Redo"
    disabled={not desk.can_redo}
    on.click={desk.redo_step()}
  >
    <Icon name={icons.redo_2}/>
  </button>
}
