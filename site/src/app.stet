import ./desk
import ./views/board { Board }

view Page() {
  <div class="app">
    <header class="masthead">
      <hgroup>
        <h1>"Knockout Night"</h1>
        <p>
          "{desk.night.players.size} players · {desk.night.tables.with_noun("table", "tables")} · "
          {desk.board.rounds.with_noun("round", "rounds")}
        </p>
      </hgroup>
    </header>
    <main>
      <section class="bracket dark" aria-label="Bracket"><Board/></section>
    </main>
  </div>
}
