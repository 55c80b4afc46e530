// The organizer's desk: the saved night, and all that's worked out from it.
import storage
import ./layout { Layout }
import ./rules/bracket { Place }
import ./rules/journal { Evening, Journal, read_journal }
import ./rules/odds
import ./sample { sample_night }
import ./words

live saved = storage.slot("night", sample_night(), from_text: read_journal)

pub live evening = replay(@saved.value)
pub live night = @evening.night
pub live board = Layout(@night.tree)
pub live prospects = odds.prospects(@night)

fn replay(checked: Journal) -> Evening {
  checked.replay() catch _ { panic("a journal is checked as it's read or written") }
}

pub fn section_name(place: Place) -> Text { words.section_name(@night, @board, place) }
pub fn entrant_name(place: Place) -> Text { words.entrant_name(@night, @board, place) }
