import icons { Icon }
import random
import widgets/menus
import ../desk
import ../rules/draws { strongest_first }
import ../rules/reshaping { is_untouched }
import ./clock { NightControls }
import ./new_night { NewNightDialog }
import ./player_form { add_player }

pub view Masthead() {
  <header class="masthead">
    <hgroup>
      <h1>"Knockout Night"</h1>
      <p>
        "{desk.night.players.size} players · {desk.night.tables.with_noun("table", "tables")} · "
        {desk.board.rounds.with_noun("round", "rounds")}
      </p>
    </hgroup>
    <div class="row tools">
      <UndoButtons/>
      <RosterButtons/>
    </div>
    <div class="row"><NightControls/></div>
  </header>
}

view RosterButtons() {
  var is_starting_over = false
  live has_final_started = desk.night.has_final_started()

  <button class="ghost" disabled={@has_final_started} on.click={add_player()}>
    <Icon name={icons.user_plus}/>"Add player"
  </button>
  <RedrawMenu/>
  <button class="ghost" on.click={@is_starting_over = true}>
    <Icon name={icons.clipboard_list}/>"New night"
  </button>
  if @is_starting_over { <NewNightDialog on.close={@is_starting_over = false}/> }
}

fn draw_from_a_hat() {
  var seeds = desk.night.players.keys(), rng = random.new(Random.below(1 << 48))
  rng.shuffle(edit seeds)
  desk.make([:redraw(:balanced, seeds)])
}

view RedrawMenu() {
  live seeds = strongest_first(desk.night)

  <menus.Menu class="ghost" disabled={not is_untouched(desk.night.tree)}>
    view label() { <Icon name={icons.shuffle}/>"Redraw" }
    <menus.MenuItem on.click={desk.make([:redraw(:balanced, @seeds)])}>
      "By rating, with byes for the strongest"
    </menus.MenuItem>
    <menus.MenuItem on.click={desk.make([:redraw(:balanced, @seeds.reversed())])}>
      "By rating, with byes for the underdogs"
    </menus.MenuItem>
    <menus.MenuItem on.click={desk.make([:redraw(:ladder, @seeds)])}>
      "As a ladder, with the strongest on top"
    </menus.MenuItem>
    <menus.MenuItem on.click={draw_from_a_hat()}>"Out of a hat"</menus.MenuItem>
  </menus.Menu>
}

view UndoButtons() {
  <button
    class="ghost icon"
    aria-label="Undo"
    data-tip="Undo"
    disabled={not desk.can_undo}
    on.click={desk.undo_step()}
  >
    <Icon name={icons.undo_2}/>
  </button>
  <button
    class="ghost icon"
    aria-label="Redo"
    data-tip="Redo"
    disabled={not desk.can_redo}
    on.click={desk.redo_step()}
  >
    <Icon name={icons.redo_2}/>
  </button>
}
