// The score sheets of an evening's tables.
import calls
import widgets/dialog
import ../../src/sheets { SheetStatus, TableSheet }
import ./sheet_dialog { SheetDialog }
import ./sheet_lines { SheetLines }

pub view SheetCards(title: Str, evening_id: Text, sheets: List<TableSheet>, is_secretary: Bool) {
  if not sheets.is_empty() {
    <h2>{title}</h2>
    <div class="score-sheets">
      for sheet in sheets {
        <SheetCard evening_id={evening_id} sheet={sheet} is_secretary={is_secretary}/>
      }
    </div>
  }
}

view SheetCard(evening_id: Text, sheet: TableSheet, is_secretary: Bool) {
  live decision = calls.deciding_on(sheet.state)
  live (status, tone) = describe(sheet.status)
  live verb = if sheet.status is :missing { "Enter" } else { "Correct" }
  var is_editing = false

  action remove() {
    skip if running

    is_sure = await dialog.confirm(
      "Remove the sheet for table {sheet.number}?",
      detail: "Its figures will be gone, and won't count for anyone.",
      accept: "Remove it",
      decline: "Keep it",
      is_destructive: true,
    )

    if is_sure {
      await Server.sheets.remove(evening_id, sheet.number, @decision.seen)
    }
  }

  <div class="card stack" role="group" aria-label="Sheet for table {sheet.number}">
    <div class="row">
      <h3>"Table {sheet.number}"</h3>
      <span class="end status {@tone}">{@status}</span>
    </div>
    if not sheet.lines.is_empty() {
      <SheetLines lines={sheet.lines} label="Scores at table {sheet.number}"/>
    }
    <div class="row actions">
      if is_secretary and sheet.status is :handed_in {
        <button
          class="primary"
          aria-label="Accept sheet for table {sheet.number}"
          on.click={await Server.sheets.accept(evening_id, sheet.number, @decision.seen)}
        >
          "Accept"
        </button>
      }
      if sheet.may_save {
        <button aria-label="{@verb} sheet for table {sheet.number}" on.click={@is_editing = true}>
          "{@verb} sheet"
        </button>
      }
      if is_secretary and sheet.status is (:handed_in | :accepted) {
        <button
          class="ghost end"
          aria-label="Remove sheet for table {sheet.number}"
          on.click={remove()}
        >
          "Remove"
        </button>
      }
    </div>
  </div>
  if @is_editing {
    <SheetDialog
      evening_id={evening_id}
      sheet={sheet}
      is_secretary={is_secretary}
      on.close={@is_editing = false}
    />
  }
}

fn describe(status: SheetStatus) -> (Text, Literal) {
  match status {
    :too_few_came => ("Too few came for a sheet", "muted")
    :missing => ("No sheet yet", "muted")
    :handed_in => ("Not accepted yet", "warning")
    :accepted => ("Accepted", "success")
  }
}
