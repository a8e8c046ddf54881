// A sheet's lines, with their results.
import extra/data_table
import ../../src/sheets { ShownLine }

pub view SheetLines(lines: List<ShownLine>, label: Str) {
  live columns = [
    data_table.column("name", "Player", sortable: false, cell_class: "wrap"),
    data_table.column("points", "Points", sortable: false),
    data_table.column("won", "Won", sortable: false),
    data_table.column("lost", "Lost", sortable: false),
    data_table.column("result", "Result", sortable: false, cell_class: "sum"),
  ]
  live table = data_table.table(lines, line => line.player_id, @columns)

  <data_table.Table table={@table} label={label} cards={false} class="figures">
    view cell(line, field) {
      match field {
        "points" => "{line.points.with_commas()}"
        "result" => "{line.result.with_commas()}"
        else => "{@table.cell_text(line, field)}"
      }
    }
  </data_table.Table>
}
