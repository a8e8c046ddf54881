// Every player's standing in a season.
import extra/data_table
import ../../src/standings { StandingRow }
import ./progress { ProgressBar }

pub view StandingsTable(season_id: Text, required: Int, is_player: Bool) {
  live rows = Server.standings.of_season(season_id)
  live columns = [
    data_table.column("name", "Player", width: 280),
    data_table.column("progress", "Progress", width: 200, cell_class: "card-top", has_data: false),
    data_table.column("standing.still_to_play", "Still to play"),
    data_table.column("standing.played", "Played", cell_class: "wide-only"),
    data_table.column("standing.booked", "Booked", cell_class: "wide-only"),
    data_table.column("standing.times_waited", "Waited"),
    data_table.column("times_met", "At your table", hidden: not is_player, cell_class: "wide-only"),
  ]
  live table = data_table.table(@rows, row => row.player_id, @columns, is_paged: false)

  <data_table.Table
    table={@table}
    label="Standings"
    empty="Nobody is on the roster yet."
    class="standings"
  >
    view cell(row, field) {
      match field {
        "name" => <PlayerName
          name={row.name}
          is_viewer={row.is_viewer}
          is_retired={row.is_retired}
        />
        "progress" => <ProgressBar standing={row.standing} required={required}/>
        "standing.still_to_play" if row.standing.still_to_play == 0 => <span class="badge success">
          "Done"
        </span>
        "times_met" if row.is_viewer => "–"
        else => "{@table.cell_text(row, field)}"
      }
    }
  </data_table.Table>
  <p class="muted">
    "An evening is booked once a player has a confirmed seat at it, and played once it has begun. What they owe is what's still to play, less what's booked."
  </p>
}

pub view PlayerName(name: Text, is_viewer: Bool, is_retired: Bool) {
  <span class.viewer={is_viewer}>{name}</span>
  if is_viewer { <span class="muted">" (you)"</span> }
  if is_retired { <span class="muted">" (retired)"</span> }
}
