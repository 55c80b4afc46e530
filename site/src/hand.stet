// What the organizer has selected, or is moving.
import page
import ./desk
import ./rules/bracket { Bracket, Place, Progress }
import ./rules/targets { Target, targets_for }

// A place only means something in the tree where it was chosen.
type Choice {
  tree: Bracket,
  place: Place,
  is_lifted: Bool = false,
  aimed: Target? = none,
  strip_height: F64? = none,
}

// The strip above the bracket, which views/toolbar.stet draws.
pub const strip_selector = ".bracket .toolbar"

var choice: Choice? = none

// A match stays selected while its times are corrected.
live tree = without_times(desk.night.tree)
live current = if @choice?.tree == @tree { @choice } else { none }

pub live selected = @current?.place
pub live held = if @current?.is_lifted == true { @selected } else { none }
pub live aimed = @current?.aimed
pub live strip_height = @current?.strip_height
pub live open_targets = @held.map(place => targets_for(desk.night.tree, place)) else []

// Without this, Undo would bring back an old selection along with its tree.
task forget_choice {
  restart on @tree

  @choice = none
}

fn without_times(section: Bracket) -> Bracket {
  :match(top, bottom, progress, number) = section else return section
  untimed: Progress = match progress {
    :playing(table, _, length) => :playing(table, 0, length)
    :played(table, _, _, winner) => :played(table, 0, 0, winner)
    :waiting | :awarded(_, _) => progress
  }

  :match(without_times(top), without_times(bottom), untimed, number)
}

pub fn select(place: Place) {
  @choice = if @selected == place { none } else { Choice { tree: @tree, place } }
}

// The strip keeps the height that it has now for as long as the section is held, or the bracket
// would shift under the pointer as the words in it changed.
pub fn lift(place: Place) {
  measured = page.rect(strip_selector)?.height
  @choice = Choice { tree: @tree, place, is_lifted: true, strip_height: measured }
}

pub fn aim(target: Target?) {
  if edit @choice is some(chosen) { chosen.aimed = target }
}

pub fn let_go() { @choice = none }

pub fn put_down(target: Target) {
  from = copy (@selected else return)
  desk.make([target.change(from)])
  let_go()
}
