// A confirmed seating, on which a secretary marks whoever didn't come.
import icons { Icon }
import ../../src/charts { Chart }
import ../../src/evenings
import ./chart_view { ChartView }

pub view ConfirmedSeating(id: Text, chart: Chart, may_mark: Bool) {
  <hgroup>
    <h2>"Seating"</h2>
    <p>
      "Each card says how many evenings its player owed before this one."
      if may_mark { " Mark anyone who didn't come, and it won't count for them." }
    </p>
  </hgroup>
  <ChartView chart={chart} is_confirmed>
    view control(seat) {
      if may_mark {
        <button
          class="ghost icon small seat-button"
          title="Didn't come"
          aria-label="{seat.name} didn't come"
          aria-pressed={seat.is_no_show}
          on.click={await Server.evenings.set_no_show(id, seat.player_id, not seat.is_no_show)}
        >
          <Icon name={icons.user_x}/>
        </button>
      }
    }
  </ChartView>
}
