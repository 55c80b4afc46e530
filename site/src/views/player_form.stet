// The dialog for a new player, or for changing one.
import widgets/dialog
import ../desk
import ../rules/bracket { PlayerId }
import ../rules/draws { place_for_newcomer }
import ../rules/players { Name, Player, Rating, usual_rating }

type Subject = newcomer | player(PlayerId)

var subject: Subject? = none

pub fn add_player() { @subject = :newcomer }
pub fn edit_player(id: PlayerId) { @subject = :player(id) }

pub view PlayerDialog() {
  match @subject {
    none => {}
    some(:newcomer) => <Form id={none} known={none}/>
    some(:player(id)) => <Form id={id} known={desk.night.players.get(id)}/>
  }
}

view Form(id: PlayerId?, known: Player?) {
  var name: Text = known?.name else ""
  var rating: Rating? = known?.rating else usual_rating
  var household: Text = known?.household else ""
  var as_opened: Player? = known

  // By now the id may even be someone else's, in a new night.
  live is_outdated = known != @as_opened
  live title = if id is none { "Add a player" } else { "Edit player" }
  live is_taken = desk.night.is_name_taken(@name.trim(), id, :for_new_entries)
  live households = Set.of(desk.night.players.map((_, it) => copy it.household))

  fn save() {
    entered = Player {
      name: Name.of(@name.trim()) else return,
      rating: @rating else return,
      household: @household.trim(),
    }

    is_saved = match id {
      some(existing) => desk.make([:revise(existing, entered)])
      none => desk.make([:add(entered, place_for_newcomer(desk.night))])
    }

    if is_saved { @subject = none }
  }

  <dialog.AlertDialog aria-label={@title} on.close={@subject = none}>
    <form on.submit={save()}>
      <h2>{@title}</h2>
      <label>"Name"<input autofocus autocomplete="off" value={edit @name}/></label>
      if @is_outdated {
        <p class="danger" role="alert">
          "Another tab has changed this player, so cancel and look again."
        </p>
      } else if @is_taken {
        <p class="danger" role="alert">"Someone already has that name."</p>
      }
      <label>
        "Rating"
        <input aria-label="Rating" inputmode="numeric" value={edit @rating}/>
        <small>"From 0 to 4000. A lead of 200 points wins about three matches in four."</small>
      </label>
      <label>
        "Household"
        <input aria-label="Household" list="households" autocomplete="off" value={edit @household}/>
        <small>"Give the same word to players who would rather not meet early."</small>
      </label>
      <datalist id="households">
        for home in @households if not home.is_empty() { <option value={home}></option> }
      </datalist>
      <footer>
        <button type="button" on.click={@subject = none}>"Cancel"</button>
        <button
          class="primary"
          disabled={@name.is_blank() or @rating is none or @is_taken or @is_outdated}
        >
          "Save"
        </button>
      </footer>
    </form>
  </dialog.AlertDialog>
}
