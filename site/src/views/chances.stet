// Everyone's chance of winning the night, and how much of it comes from byes.
import fields
import extra/data_table { column }
import ../desk
import ../rules/odds { Prospect }
import ../words { percent, points }

pub data Standing { name: Text, rating: Int, byes: Int, owed: F64, title: F64? }
pub Standing is fields.Fields

fn standing(prospect: Prospect) -> Standing {
  player = desk.night.player(prospect.id)
  Standing {
    name: player.name,
    rating: player.rating,
    byes: prospect.byes,
    owed: prospect.owed_to_byes,
    title: prospect.title,
  }
}

pub view ChancesPanel() {
  live columns = [
    column("name", "Player", width: 190),
    column("rating", "Rating", width: 90),
    column("byes", "Byes", width: 80),
    column("owed", "Gain from byes", width: 150),
    column("title", "Wins the night", width: 300),
  ]
  live rows = desk.prospects.map(it => standing(it))
  live table =
    data_table.table(@rows, row => row.name, @columns, default_sort: "-title", is_paged: false)

  <section id="chances" class="panel">
    <h2>"Who gains from the byes?"</h2>
    <p class="note">
      "The gold part of a player's chance is what they would lose if each of their byes were a match against someone picked at random from the field."
    </p>
    <data_table.Table table={@table} label="Winning chances" style.max-height="40rem">
      view cell(row, field) {
        match field {
          "rating" => "{row.rating}"
          "owed" => "{points(row.owed)}"
          "title" => <ChanceBar row={row}/>
          else => "{@table.cell_text(row, field)}"
        }
      }
    </data_table.Table>
  </section>
}

view ChanceBar(row: Standing) {
  <div class="chance-bar">
    <span class="track">
      <i style.width="{100.0 * ((row.title else 0.0) - row.owed)}%"></i>
      <i class="owed" style.width="{100.0 * row.owed}%"></i>
    </span>
    <b>{row.title.map(percent) else "out"}</b>
  </div>
}
