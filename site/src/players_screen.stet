// The secretary's roster.
import ../../src/players
import ./layout { Field, Shell }

view PlayersScreen() at "/players" in Shell {
  live roster = await Server.players.roster()

  <title>"Players"</title>
  <h1>"Players"</h1>
  <ul class="list">
    for player in @roster { <li>{player.name}</li> }
  </ul>
  <form
    class="card short-form"
    on.submit={
      _ = await Server.players.add(form)
      form.reset()
    }
  >
    <Field label="Name" name="name" required autocomplete="off"/>
    <button class="primary">"Add player"</button>
  </form>
}
