// The first screen.
import ./layout { Shell }

view HomeScreen() at "/" in Shell {
  <h1>"Evenings"</h1>
  <p class="empty">"No evenings have been posted yet."</p>
}
