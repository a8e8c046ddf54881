// A member's own button, and the list of who has signed up.
import icons { Icon }
import text_search
import widgets/combobox
import widgets/dialog
import ../../src/players
import ../../src/schedule { EveningPage, ListedEvening }
import ../../src/sign_ups { ShownVacancy }
import ./chart_view { owed_text }
import ./evening_list { day_name }

// This draws nothing if the server would refuse.
pub view SignUpButton(listed: ListedEvening) {
  live day = day_name(listed.notice.date)

  match listed.offer {
    :sign_up(player_id) => <button
      class="primary"
      aria-label="Sign up for {@day}"
      on.click={await Server.sign_ups.add(listed.id, player_id)}
    >
      "Sign up"
    </button>
    :withdraw(player_id) => <button
      aria-label="Withdraw from {@day}"
      on.click={await withdraw(listed.id, player_id)}
    >
      "Withdraw"
    </button>
    :nothing => {}
  }
}

// Giving up a seat affects others, so that's asked about first, and again if what would happen has
// changed by the time that it's answered.
fn withdraw(evening_id: Text, player_id: Text) {
  var agreed_to: ShownVacancy? = none
  loop {
    vacancy = await Server.sign_ups.vacancy(evening_id, player_id)
    if agreed_to == vacancy { break }
    detail = warning_for(vacancy) else break
    is_sure = await dialog.confirm(
      "Give up this seat?",
      detail: detail,
      accept: "Give it up",
      decline: "Keep it",
    )
    if not is_sure { return }
    agreed_to = vacancy
  }

  await Server.sign_ups.withdraw(evening_id, player_id)
}

fn warning_for(vacancy: ShownVacancy) -> Text? {
  match vacancy {
    :no_chair => none
    :taken_by(name) => "{name} will take the chair, and sign-ups stay closed."
    :table_plays_on => "Nobody is waiting, so the other three will play on. Sign-ups stay closed."
    :seating_lapses => "Nobody is waiting, and two can't play on. The seating will lapse, and the secretary will have to confirm a new one."
  }
}

// What the number of sign-ups means for the tables.
pub fn outlook(listed: ListedEvening) -> Text {
  (count, seats) = (listed.sign_up_count, listed.seats)
  if count == 0 { return "Nobody has signed up yet" }
  if seats == 0 { return "{count} signed up, and a table takes three" }
  if seats == count { return "{count} signed up, with seats for all" }
  "{count} signed up, so {count - seats} would wait"
}

pub view SignUpList(page: EveningPage) {
  live is_open = page.listed.status is :open

  <hgroup>
    <h2>"Sign-ups"</h2>
    <p>
      if @is_open { "{outlook(page.listed)}." } else { "{page.sign_ups.size} signed up." }
    </p>
  </hgroup>
  if page.may_sign_up_others { <SignUpSomeone page={page}/> }
  <ul class="list sign-ups">
    for entry in page.sign_ups {
      <li>
        <b>{entry.name}</b>
        if @is_open {
          <span class="owed">
            <small>{owed_text(entry.owed)}</small>
            if entry.would_wait { <span class="badge warning">"Would wait"</span> }
          </span>
        }
        if page.may_withdraw_others {
          <button
            class="ghost icon small"
            aria-label="Withdraw {entry.name}"
            on.click={await withdraw(page.listed.id, entry.player_id)}
          >
            <Icon name={icons.x}/>
          </button>
        }
      </li>
    }
  </ul>
}

view SignUpSomeone(page: EveningPage) {
  var typed = ""
  live roster = Server.players.roster()
  live offered = (@roster?.players else [])
    .filter(player => player.is_active and text_search.contains(player.name, @typed))
    .filter(player => not page.sign_ups.any(entry => entry.player_id == player.id))

  <combobox.Combobox
    aria-label="Sign someone up"
    placeholder="Sign someone up…"
    text={@typed}
    options={@offered}
    no_options="Nobody else matches."
    on.input={@typed = value}
    on.pick={
      @typed = ""
      Server.sign_ups.add(page.listed.id, value.id)
    }
  >
    view row(player) { {player.name} }
  </combobox.Combobox>
}
