// Reads a sign-up list, which has a name, a rating and a household on each line.
import unicode
import ./night { Refusal, max_players }
import ./players { Name, Player, Rating, is_same_name, usual_rating }

pub data Mistake { reason: Text }

// Tabs also separate the parts, so that rows can be pasted from a spreadsheet.
fn read_player(line: Str) -> Player {
  separator: u8 = if line.has('\t') { '\t' } else { ',' }
  pieces = line.split(separator).list()
  if rating_with_comma(pieces, separator) is some(written) {
    fail Mistake { reason: "has “{written}” for a rating. Write it without the comma" }
  }

  parts = pieces.map(piece => unicode.trim(piece))
  if parts.size > 3 {
    fail Mistake { reason: "has more than a name, a rating and a household" }
  }

  name = Name.of(parts[0]) else fail Mistake { reason: "has no name" }
  typed = parts.get(1) else ""
  rating = read_rating(typed)
    else fail Mistake { reason: "has “{typed}” for a rating, which must be from 0 to 4000" }
  Player { name, rating, household: parts.get(2) else "" }
}

// A rating such as "1,840". Between commas it's two pieces, which would pass for a rating of 1 and
// a household of 840.
fn rating_with_comma(pieces: [Str], separator: u8) -> Text? {
  rating = try pieces.get(1)
  joined: Text = if separator == ',' { "{rating},{try pieces.get(2)}" } else { rating }
  written = unicode.trim(joined)
  if written.bytes is ['0'..='9', ',', '0'..='9', '0'..='9', '0'..='9'] { written } else { none }
}

fn read_rating(typed: Str) -> Rating? {
  if typed.is_empty() { usual_rating } else { Rating.of(try typed.to_int()) }
}

pub fn read_roster(text: Str) -> List<Player> {
  var roster = List<Player>()
  for index, line in text.lines() {
    if line.is_blank() { continue }
    player = read_player(line) catch mistake {
      fail Mistake { reason: "Line {index + 1} {mistake.reason}." }
    }

    if roster.any(other => is_same_name(other.name, player.name, :for_new_entries)) {
      fail Mistake { reason: "Line {index + 1} repeats the name {player.name}." }
    }

    if roster.size == max_players { fail Mistake { reason: Refusal.too_many.reason } }
    roster.push(player)
  }

  if roster.size < 2 { fail Mistake { reason: Refusal.too_few.reason } }
  roster
}

test "a rating and a household are optional, and a spreadsheet's rows can have commas" {
  expect read_roster("Ana\r\n\n Bo , , Lee\nRoy, Cy\t1700\tRoy\n") == [
    Player { name: "Ana" },
    Player { name: "Bo", household: "Lee" },
    Player { name: "Roy, Cy", rating: 1700, household: "Roy" },
  ]
}

test "a mistake is reported with its line" {
  expect read_roster("Ana\n\n, 1500") fails Mistake { reason: "Line 3 has no name." }
  expect read_roster("Ana\nANA") fails Mistake { reason: "Line 2 repeats the name ANA." }
  expect read_roster(each("Ana", "Ana\nBo, 4001", "Ana\nBo, Lee", "Ana\nBo,1,2,3")) fails Mistake {
    ..,
  }
}
