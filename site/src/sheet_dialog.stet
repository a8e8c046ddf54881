// The form for a table's sheet.
import calls
import icons { Icon }
import widgets/dialog
import ../../share/scoring
import ../../share/scoring { Entry, Line }
import ../../src/sheets { SheetPlayer, TableSheet }
import ./layout { FormButtons }
import ./sheet_lines { SheetLines }
import ./typed_line { TypedLine }

// What's typed is kept by player, so it outlasts a change to who came.
pub view SheetDialog(evening_id: Text, sheet: TableSheet, is_secretary: Bool, on.close) {
  live decision = calls.deciding_on(sheet.state)
  var first_seen = sheet.state
  var typed = Map.of(sheet.lines, it => {
    (it.player_id, TypedLine { points: "{it.points}", won: "{it.won}", lost: "{it.lost}" })
  })

  live results = results_of(sheet.players, @typed)

  // A stray tap beside this kind of dialog doesn't throw the figures away.
  <dialog.AlertDialog aria-label="Score sheet" on.close={on.close()}>
    <h2>"Sheet for table {sheet.number}"</h2>
    <form
      key={sheet.number}
      on.submit={
        entries = lines_of(sheet.players, @typed).map(entry_for)
        await Server.sheets.save(evening_id, sheet.number, @decision.seen, entries)
        await on.close()
      }
    >
      for position, player in sheet.players {
        <LineFields
          name={player.name}
          line={@typed.get(player.id) else TypedLine {}}
          result={@results.get(position)}
          on.change={@typed[player.id] = value}
        />
      }
      if @results.is_empty() {
        <p class="muted">"The results show once every line is complete."</p>
      }
      if sheet.state != @first_seen { <ChangedMeanwhile sheet={sheet}/> }
      <FormButtons
        label={if is_secretary { "Save and accept" } else { "Hand in" }}
        on.cancel={on.close()}
      />
    </form>
  </dialog.AlertDialog>
}

view LineFields(name: Text, line: TypedLine, result: Int?, on.change: TypedLine) {
  <div class="typed-line" role="group" aria-label={name}>
    <b>{name}</b>
    <output>
      if result is some(figure) { "Result {figure.with_commas()}" }
    </output>

    // A phone's keypad for numbers may have no minus sign.
    <button
      type="button"
      class="icon"
      title="Plus or minus"
      aria-label="Minus points for {name}"
      aria-pressed={line.is_minus()}
      on.click={on.change(line.with_other_sign())}
    >
      <Icon name={icons.diff}/>
    </button>
    <Figure
      label="Points"
      name={name}
      text={line.points}
      on.type={on.change(TypedLine { ..line, points: value })}
    />
    <Figure
      label="Won"
      name={name}
      text={line.won}
      on.type={on.change(TypedLine { ..line, won: value })}
    />
    <Figure
      label="Lost"
      name={name}
      text={line.lost}
      on.type={on.change(TypedLine { ..line, lost: value })}
    />
  </div>
}

view Figure(label: Str, name: Str, text: Text, on.type: Text) {
  <label>
    {label}
    <input
      inputmode="numeric"
      autocomplete="off"
      aria-label="{label}, {name}"
      value={text}
      on.input={on.type(value)}
    />
  </label>
}

// The dialog covers the page, so it shows what another save would replace.
view ChangedMeanwhile(sheet: TableSheet) {
  <p class="alert warning" role="status">
    "This table's sheet or players have changed since you began. "
    if sheet.lines.is_empty() { "It has no sheet now." } else { "This is what's saved now." }
  </p>
  if not sheet.lines.is_empty() { <SheetLines lines={sheet.lines} label="Saved now"/> }
}

fn lines_of(players: [SheetPlayer], typed: Map<Text, TypedLine>) -> List<Line> {
  players.map(player => {
    line = typed.get(player.id) else TypedLine {}
    line.to_line(player.id) catch fault { fail calls.invalid("{player.name}: {fault.advice}") }
  })
}

// Each result depends on every line, so there are none until all the lines are right.
fn results_of(players: [SheetPlayer], typed: Map<Text, TypedLine>) -> List<Int> {
  lines = lines_of(players, typed) catch _ { return [] }
  List.filled_by(lines.size, at => scoring.result_at(lines, at))
}

fn entry_for(line: Line) -> Entry {
  Line { player_id, points, won, lost } = line
  Entry { player_id, points, won, lost }
}
