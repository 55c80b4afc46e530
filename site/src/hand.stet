// What the organizer has selected, or is moving.
import ./desk
import ./rules/bracket { Bracket, Place, Progress }
import ./rules/targets { Target, targets_for }

// A place only means something in the tree where it was chosen.
type Choice { tree: Bracket, place: Place, is_lifted: Bool = false, aimed: Target? = none }

var choice: Choice? = none

// A match stays selected while its times are corrected.
live tree = without_times(desk.night.tree)
live current = if @choice?.tree == @tree { @choice } else { none }

pub live selected = @current?.place
pub live held = if @current?.is_lifted == true { @selected } else { none }
pub live aimed = @current?.aimed
pub live open_targets = @held.map(place => targets_for(desk.night.tree, place)) else []

// Without this, Undo would bring back an old selection along with its tree.
task forget_choice {
  restart on @tree

  @choice = none
}

fn without_times(section: Bracket) -> Bracket {
  :match(top, bottom, progress, number) = section else return section
  untimed: Progress = match progress {
    :playing(table, _, length) => :playing(table, 0, length)
    :played(table, _, _, winner) => :played(table, 0, 0, winner)
    :waiting | :awarded(_, _) => progress
  }

  :match(without_times(top), without_times(bottom), untimed, number)
}

pub fn select(place: Place) {
  @choice = if @selected == place { none } else { Choice { tree: @tree, place } }
}

pub fn lift(place: Place) { @choice = Choice { tree: @tree, place, is_lifted: true } }

pub fn aim(target: Target?) {
  if edit @choice is some(chosen) { chosen.aimed = target }
}

pub fn let_go() { @choice = none }

pub fn put_down(target: Target) {
  from = copy (@selected else return)
  desk.make([target.change(from)])
  let_go()
}
