// A player's required evenings, drawn as a bar with a piece for each.
import ../../src/standings { Standing }

pub view ProgressBar(standing: Standing, required: Int) {
  <span
    class="pieces"
    role="img"
    aria-label="{standing.played} played and {standing.booked} booked, of {required}"
  >
    for index in 0..required {
      <i
        class.played={index < standing.played}
        class.booked={standing.played <= index < standing.played + standing.booked}
      ></i>
    }
  </span>
}
