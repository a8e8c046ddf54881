// A season's ranking. Each row opens to that player's results.
import icons { Icon }
import locale
import extra/data_table
import widgets/dialog
import ../../src/rankings { RankingRow }
import ./standings_table { PlayerName }

pub view RankingTable(season_id: Text, required: Int) {
  live rows = Server.rankings.of_season(season_id)
  live columns = [
    data_table.column("place", "Place", sortable: false, width: 56),
    data_table.column("name", "Player", sortable: false, cell_class: "wrap"),
    data_table.column("total", "Total", sortable: false, width: 84, cell_class: "sum"),
    data_table.column("result_count", "Results", sortable: false, width: 72),
  ]
  live table = data_table.table(@rows, row => row.player_id, @columns, is_paged: false)
  var opened_id: Text? = none

  if @rows?.is_empty() == true {
    <p class="empty">"Nobody is ranked until a score sheet is accepted."</p>
  } else {
    <data_table.Table table={@table} label="Ranking" cards={false} class="ranking figures">
      view cell(row, field) {
        match field {
          "name" => <button
            class="link row-link"
            aria-label="Results of {row.name}"
            on.click={@opened_id = row.player_id}
          >
            <PlayerName name={row.name} is_viewer={row.is_viewer} is_retired={row.is_retired}/>
          </button>
          "total" => "{row.total.with_commas()}"
          "result_count" => <span class="opens">
            "{row.result_count}"<Icon name={icons.chevron_right}/>
          </span>
          else => "{@table.cell_text(row, field)}"
        }
      }
    </data_table.Table>
    <p class="muted">
      "A total counts a player's best {required.with_noun("result", "results")}. Open a row to see which."
    </p>
  }
  if (@rows else []).first_where(row => @opened_id == row.player_id) is some(row) {
    <ResultsDialog season_id={season_id} player={row} on.close={@opened_id = none}/>
  }
}

view ResultsDialog(season_id: Text, player: RankingRow, on.close) {
  live rows = Server.rankings.results(season_id, player.player_id)
  live columns = [
    data_table.column("date", "Evening", sortable: false),
    data_table.column("value", "Result", sortable: false),
  ]
  live table = data_table.table(@rows, row => row.evening_id, @columns, is_paged: false)

  <dialog.Dialog aria-label="Results" on.close={on.close()}>
    <hgroup><h2>{player.name}</h2><p>{place_and_total(player)}</p></hgroup>
    <data_table.Table
      table={@table}
      label="Results by date"
      cards={false}
      class="figures"
      style.max-height="60dvh"
    >
      view cell(row, field) {
        if field == "date" {
          <a href="/evenings/{row.evening_id}">{locale.date(row.date)}</a>
        } else if row.is_dropped {
          <span class="badge">"Dropped"</span> " " <del>"{row.value.with_commas()}"</del>
        } else {
          "{row.value.with_commas()}"
        }
      }
    </data_table.Table>
    <footer><button on.click={on.close()}>"Close"</button></footer>
  </dialog.Dialog>
}

pub fn place_and_total(row: RankingRow) -> Text {
  "Place {row.place} · Total {row.total.with_commas()}"
}
