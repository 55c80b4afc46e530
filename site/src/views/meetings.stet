// When any two players could meet.
import ../desk
import ../friends
import ../rules/bracket { PlayerId }
import ../rules/odds { Meeting }
import ../rules/schedule
import ../words

pub view MeetingPanel() {
  <section class="panel">
    <h2>"When could they meet?"</h2>
    <div class="pair">
      <PlayerSelect
        label="First player"
        chosen={friends.first}
        on.pick={friends.compare(value, friends.second)}
      />
      <PlayerSelect
        label="Second player"
        chosen={friends.second}
        on.pick={friends.compare(friends.first, value)}
      />
    </div>
    <p id="meeting" role="status" class.note={friends.meeting is none}>
      {
        friends.meeting.map(it => describe(it))
          else "Choose two different players, here or on the bracket."
      }
    </p>
  </section>
}

fn describe(meeting: Meeting) -> Text {
  chance = meeting.chance else return "They can't meet any more."
  name = "{desk.round_name(meeting.place)}, {desk.section_name(meeting.place)}"
  booked = schedule.booking(desk.schedule, meeting.place) else return "{name}, which is decided."
  start = words.clock(booked.from)
  if desk.night.progress(meeting.place) != :waiting { return "{name}, which began at {start}." }
  "{name}, at about {start}. The chance that both get there is {words.percent(chance)}."
}

view PlayerSelect(label: Str, chosen: PlayerId?, on.pick: PlayerId?) {
  live names = desk.night.players.map((id, player) => (copy player.name, id)).sorted()

  <select aria-label={label} value={chosen} on.change={on.pick(value)}>
    <option value="">"Choose…"</option>
    for (name, id) in @names key id { <option value="{id}">{name}</option> }
  </select>
}
