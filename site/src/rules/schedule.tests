import ./night { TableCount }
import ./samples { grown_night, half_played_night, night_of, pm }

fn finish(players: Int, tables: TableCount) -> Minute? {
  var night = night_of(players)
  night.set_tables(tables)
  end_of(play_out(night, 0, Pace {}, (_, _) => 10))
}

test "thirteen players need five turns at four tables, and four at five" {
  expect finish(13, 1) == 120 and finish(13, 4) == 50 and finish(13, 5) == 40
}

test "a match that's being played keeps its table and its start" {
  var night = night_of(4)
  night.start([:bottom], 100, 40)
  planned = play_out(night, 110, Pace {}, (_, _) => 30)
  expect booking(planned, [:bottom]) == Booking { table: 1, from: 100, to: 130 }
  expect booking(planned, [:top]) == Booking { table: 2, from: 110, to: 140 }
  expect booking(planned, []) == Booking { table: 1, from: 140, to: 170 }
}

test "a plan waits for a result that's recorded ahead of the clock" {
  var night = night_of(3)
  night.decide([:bottom], :top, pm(8, 0))
  expect booking(play_out(night, pm(6, 30), Pace {}, (_, _) => 30), [])
    == Booking { table: 1, from: pm(8, 0), to: pm(8, 30) }
}

test "a match that was played on a table that has since gone keeps it, and no other takes it" {
  var night = night_of(8)
  night.start([:top, :top], 0, 40)
  night.start([:top, :bottom], 0, 40)
  night.decide([:top, :bottom], :top, 10)
  night.set_tables(1)
  planned = play_out(night, 10, Pace {}, (_, _) => 30)
  expect booking(planned, [:top, :bottom]) == Booking { table: 2, from: 0, to: 10 }
  expect booking(planned, []) == Booking { table: 1, from: 150, to: 180 }
}

test "with equal matches, no schedule could be shorter" (picks: [u8; 12], spare: u8) {
  var night = grown_night(picks)
  night.set_tables(1 + Int(spare % 5))
  planned = play_out(night, 0, Pace {}, (_, _) => 1)
  matches = planned.places().filter(place => booking(planned, place) is not none)
  expect matches.size == 13
  expect matches.filter_map(place => booking(planned, place)).all(it => it.table <= night.tables)

  // The matches at a depth or beyond share the tables, and then `depth` more follow one by one.
  bounds = List.filled_by(13, depth => {
    beyond = matches.count(place => place.size >= depth)
    if beyond == 0 { 0 } else { depth + beyond.ceil_div(night.tables) }
  })

  expect end_of(planned) == bounds.max()
}

// The earliest that the final could end, found by seating the matches that are left in every order.
// `ends` has the sections whose ends are known, and `tables` says when each is next free.
fn soonest_end(left: [Place], ends: Map<Place, Minute>, tables: [Minute], length: Int) -> Minute? {
  if left.is_empty() { return copy ends.get([]) }
  left
    .filter_map(place => {
      (top, bottom) = (try ends.get(place + [Side.top]), try ends.get(place + [Side.bottom]))
      var now_known = copy ends, free_at = tables.sorted()
      free_at[0] = max(free_at[0], max(top, bottom)) + length
      now_known[place] = free_at[0]
      soonest_end(left.filter(it => it != place), now_known, free_at, length)
    })
    .min()
}

test "part of the way through a night, no schedule could be shorter" (picks: [u8; 10], seed: u16) {
  ((night, now), length) = (half_played_night(picks, seed), 6)
  var left = List<Place>(), ends = Map<Place, Minute>(), tables = List.filled(night.tables, now)
  for place in night.tree.places() {
    match night.tree.at(place) {
      some(:match(_, _, :waiting, _)) => left.push(place)
      some(:match(_, _, :playing(table, from, _), _)) => {
        tables[table - 1] = max(from + length, now)
        ends[place] = tables[table - 1]
      }
      some(:match(_, _, :played(_, _, end, _) | :awarded(end, _), _)) => ends[place] = end
      else => ends[place] = now
    }
  }

  planned = play_out(night, now, Pace {}, (_, _) => length)
  expect end_of(planned) == soonest_end(left, ends, tables, length)
  expect left.all(place => booking(planned, place) is some(it) and it.to - it.from == length)
}
