// Names and households, however they're spaced.
import json
import random
import ./households { pairs }
import ./journal { Change, Journal, read_journal }
import ./night { Refusal }
import ./sign_up { Mistake, read_roster }

// Each has the same letters, and no two are the same name.
const names: List<Text> = ["ana de lee", "ana delee", "anade lee", "anadelee"]

// The name, with each space as any run of spaces, and each word in either case.
fn respelled(name: Str, edit rng: random.Rng) -> Text {
  var typed = ""
  for word in name.words() {
    typed.add(if rng.chance(0.3) { word.upper_ascii() } else { word })
    for _ in 0..=rng.below(3) { typed.add([" ", " ", "\u{a0}", "\u{202f}"][rng.below(4)]) }
  }

  unicode.trim(typed)
}

fn is_refused(journal: Journal, change: Change) -> Bool {
  var tried = copy journal
  tried.record([change]) catch refusal { return refusal == Refusal.name_taken }
  false
}

test "names and households are the same just when their words are, wherever they come in" (
  seed: Int,
) {
  var rng = random.new(seed)
  (first, second) = (names[rng.below(4)], names[rng.below(4)])
  (one, other) = (respelled(first, edit rng), respelled(second, edit rng))
  is_same = first == second

  var is_list_refused = false
  _ = read_roster("{one}\n{other}") catch _ { is_list_refused = true }
  expect is_list_refused == is_same

  journal = Journal { roster: read_roster("{one}, 1500, {one}\nBo, 1500, {other}") }
  expect is_refused(journal, :add(Player { name: other }, [])) == is_same
  expect is_refused(journal, :revise(1, Player { name: other })) == is_same
  expect not is_refused(journal, :revise(0, Player { name: other }))
  expect pairs(journal.replay().night).size == (if is_same { 1 } else { 0 })
}

test "a save loads however a second Ana once got in, and either may keep her name" {
  (ana, bo) = (Player { name: "Ana Lee" }, Player { name: "Bo" })
  twin = Player { name: each("Ana  Lee", "ana\u{a0}lee") }
  saved = each(
    Journal { roster: [ana, bo, twin] },
    Journal { roster: [ana, bo], changes: [:add(twin, [])] },
    Journal { roster: [ana, bo, Player { name: "Cy" }], changes: [:revise(2, twin)] },
  )
  var journal = read_journal(json.encode(saved)) else panic("it loads")
  expect journal.replay().night.players.values() == [ana, bo, twin]
  journal.record([
    :revise(0, Player { ..ana, rating: 1600 }),
    :revise(2, Player { ..twin, household: "Lee" }),
  ])
  expect is_refused(journal, :add(Player { name: "Ana   Lee" }, []))
  expect is_refused(journal, :revise(2, ana))
}
