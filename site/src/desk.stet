// The organizer's desk: the saved night, and all that's worked out from it.
import storage
import extra/undo { History }
import widgets/toasts
import ./layout { Layout }
import ./rules/bracket { Place }
import ./rules/forecast { Forecast, usual_schedule }
import ./rules/journal { Change, Evening, Journal, read_journal }
import ./rules/odds
import ./sample { sample_night }
import ./words

var history = History<Journal>.new(max_steps: 200)

// Undo mustn't erase what was done in another tab.
live saved = storage.slot(
  "night",
  sample_night(),
  from_text: read_journal,
  on.outside_change: @history.clear(),
)

var moment = Clock.now()

pub live evening = replay(@saved.value)
pub live night = @evening.night
pub live has_champion = @night.has_champion()
pub live board = Layout(@night.tree)
pub live prospects = odds.prospects(@night)
pub live now = @evening.now(@moment)
pub live schedule = usual_schedule(@night, @now, @evening.pace)
pub live outlook = Forecast(@night, @now, @evening.pace)
pub live is_save_unreadable = @saved.is_unreadable
pub live can_undo = @history.can_undo()
pub live can_redo = @history.can_redo()

task keep_time {
  run while @evening.phase is :underway(_, _)

  loop {
    @moment = Clock.now()
    await sleep(1s)
  }
}

// Makes the changes as one step for Undo, or says why they're refused.
pub fn make(changes: List<Change>) -> ignorable Bool {
  var changed = copy @saved.value
  changed.record(changes) catch refusal {
    toasts.show(refusal.reason, kind: :warning)
    return false
  }

  save_as_step(changed)
}

// Starts over with another night. app.stet claims when the page may do that.
pub fn replace_night(fresh: Journal) -> Bool { save_as_step(fresh) }

fn save_as_step(next: Journal) -> Bool {
  before = copy @saved.value
  if not save(next) { return false }
  @history.record(before)
  true
}

pub fn undo_step() {
  var restored = copy @saved.value
  if @history.undo(edit restored) { save(restored) }
}

pub fn redo_step() {
  var restored = copy @saved.value
  if @history.redo(edit restored) { save(restored) }
}

type Outdated {}

// A frozen tab misses what other tabs save. Its places may then be other players', and its Undo
// would erase their results, so it only ever saves over the night that it shows.
fn save(next: Journal) -> ignorable Bool {
  shown = copy @saved.value
  @saved.change(newest => {
    if newest != shown { fail Outdated {} }
    newest = copy next
  }) catch _ {
    @saved.read_again()
    toasts.show("Another tab has changed the night, so check it and try again.", kind: :warning)
    return false
  }

  true
}

fn replay(checked: Journal) -> Evening {
  checked.replay() catch _ { panic("a journal is checked as it's read or written") }
}

pub fn section_name(place: Place) -> Text { words.section_name(@night, @board, place) }
pub fn entrant_name(place: Place) -> Text { words.entrant_name(@night, @board, place) }

// The round of the match at a place.
pub fn round_name(place: Place) -> Text {
  words.round_name(@board.rounds - place.size, @board.rounds)
}
