// A seating, drawn as cards lying on green tables.
import ../../src/charts { Chart, ChartTable, Repeat, Seat }

// Skat's suits, from the highest. They only decorate the seats.
table Suit | symbol: Str | is_red: Bool {
  clubs    | "♣"         | false
  spades   | "♠"         | false
  hearts   | "♥"         | true
  diamonds | "♦"         | true
}

pub fn owed_text(owed: Int, verb: Str = "Owes") -> Text {
  if owed == 0 { "{verb} none" } else { "{verb} {owed}" }
}

// `control` is drawn in the corner of each seat. A seating that's confirmed shows what its players
// owed beforehand.
pub view ChartView(chart: Chart, is_confirmed: Bool = false, control: view(Seat)) {
  live verb = if is_confirmed { "Owed" } else { "Owes" }

  <div class="tables">
    for table in chart.tables {
      <TableView table={table} verb={@verb} control={control}/>
    }
  </div>
  if not chart.waiting.is_empty() { <WaitingList waiting={chart.waiting} verb={@verb}/> }
}

view TableView(table: ChartTable, verb: Str, control: view(Seat)) {
  <div class="table" role="group" aria-label="Table {table.number}">
    <h3>"Table {table.number}"</h3>
    <ul class="seats">
      for position, seat in table.seats {
        suit = Suit.all[position]
        <li class.mine={seat.is_viewer} class.no-show={seat.is_no_show}>
          <span class="suit" class.red={suit.is_red} aria-hidden="true">{suit.symbol}</span>
          <b>{seat.name}</b>
          <small>
            if seat.is_viewer { "You · " }
            if seat.is_no_show { "Didn't come" } else { {owed_text(seat.owed, verb)} }
          </small>
          <span class="control">control(seat)</span>
        </li>
      }
    </ul>
    <p class="repeats">{repeats_text(table.repeats)}</p>
  </div>
}

fn repeats_text(repeats: [Repeat]) -> Text {
  if repeats.is_empty() { return "All fresh opponents" }
  pairs = repeats.map(repeat => {
    times = if repeat.times > 1 { " ({repeat.times}×)" } else { "" }
    "{repeat.first} & {repeat.second}{times}"
  })

  "Met before: {pairs.join(", ")}"
}

view WaitingList(waiting: List<Seat>, verb: Str) {
  <div class="waiting">
    <h3>"Waiting list"</h3>
    <ol>
      for seat in waiting {
        <li class.mine={seat.is_viewer}>
          <b>{seat.name}</b><small>{owed_text(seat.owed, verb)}</small>
        </li>
      }
    </ol>
    <p class="muted">
      "Those who owe the most evenings sit first. A tie goes to whoever has waited more often, and then to whoever signed up first."
    </p>
  </div>
}
