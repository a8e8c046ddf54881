// The secretary's roster, and the newcomers who are waiting to be put on it.
import calls
import icons { Icon }
import extra/data_table
import widgets/dialog
import widgets/menus
import ../../src/account
import ../../src/players { Newcomer, RosterEntry }
import ./layout { Shell }
import ./player_dialogs { AddPlayerDialog, LetInDialog, RenameDialog }

view PlayersScreen() at "/players" in Shell {
  live me = await Server.account.me()
  live roster = await Server.players.roster()
  live playing = @roster.players.count(player => player.is_active)
  var is_adding = false
  var letting_in: Newcomer? = none

  <title>"Players"</title>
  <header>
    <hgroup>
      <h1>"Players"</h1><p>"{@playing.with_noun("player", "players")} in the league"</p>
    </hgroup>
    if @me.player_id is none {
      <button on.click={@letting_in = Newcomer { account_id: @me.id, name: @me.name, email: "" }}>
        "I play too"
      </button>
    }
    <button class="primary" on.click={@is_adding = true}>
      <Icon name={icons.plus}/>"Add a player"
    </button>
  </header>
  if not @roster.newcomers.is_empty() {
    <div class="card stack newcomers">
      <h2>"Waiting to be let in"</h2>
      <ul class="list">
        for newcomer in @roster.newcomers {
          <li>
            <div>{newcomer.name}<small>{newcomer.email}</small></div>
            <button aria-label="Let {newcomer.name} in" on.click={@letting_in = newcomer}>
              "Let in"
            </button>
          </li>
        }
      </ul>
      <p class="muted">
        "To turn someone away, disable their account under " <a href="/people">"Accounts"</a>"."
      </p>
    </div>
  }
  <RosterTable entries={@roster.players}/>
  if @is_adding { <AddPlayerDialog on.close={@is_adding = false}/> }
  if @letting_in is some(newcomer) {
    <LetInDialog
      key={newcomer.account_id}
      newcomer={newcomer}
      roster={@roster.players}
      on.close={@letting_in = none}
    />
  }
}

view RosterTable(entries: List<RosterEntry>) {
  live columns = [
    data_table.column("name", "Name"),
    data_table.column("email", "Account"),
    data_table.column("is_active", "Status", cell_class: "card-top"),
    data_table.actions_column("Actions"),
  ]
  live table = data_table.table(entries, entry => entry.id, @columns, is_paged: false)

  <data_table.Search table={@table} label="Find a player"/>
  <data_table.Table table={@table} label="Roster" empty="Nobody is on the roster yet.">
    view cell(entry, field) {
      match field {
        "name" => "{entry.name}"
        "email" => if entry.email.is_empty() {
          <span class="muted">"No account"</span>
        } else {
          {entry.email}
        }
        "is_active" => if entry.is_active {
          <span class="badge success">"Playing"</span>
        } else {
          <span class="badge">"Retired"</span>
        }
        else => <PlayerMenu entry={entry}/>
      }
    }
  </data_table.Table>
}

view PlayerMenu(entry: RosterEntry) {
  live decision = calls.deciding_on((entry.email, entry.role))
  var is_renaming = false

  action retire() {
    skip if running

    detail = "They keep their record, and are taken off every coming evening. Where they have a seat, the first on the waiting list takes it. If nobody is waiting, a table of four plays on as three, but at a table of three the seating lapses."
    if await dialog.confirm("Retire {entry.name}?", detail: detail, accept: "Retire them") {
      await Server.players.set_active(entry.id, false)
    }
  }

  action unlink() {
    skip if running

    detail = unlinking_detail(entry)
    if await dialog.confirm("Unlink this account?", detail: detail, accept: "Unlink") {
      await Server.players.unlink(entry.id, @decision.seen)
    }
  }

  <menus.Menu class="ghost icon" aria-label="Change {entry.name}">
    view label() { <Icon name={icons.ellipsis}/> }
    <menus.MenuItem on.click={@is_renaming = true}>"Rename"</menus.MenuItem>
    if not entry.email.is_empty() {
      <menus.MenuItem on.click={unlink()}>"Unlink account"</menus.MenuItem>
    }
    if entry.is_active {
      <menus.MenuItem on.click={retire()}>"Retire"</menus.MenuItem>
    } else {
      <menus.MenuItem on.click={Server.players.set_active(entry.id, true)}>
        "Bring back"
      </menus.MenuItem>
    }
  </menus.Menu>
  if @is_renaming {
    <RenameDialog entry={entry} on.close={@is_renaming = false}/>
  }
}

fn unlinking_detail(entry: RosterEntry) -> Text {
  role = match entry.role {
    :member => return "{entry.name} keeps their record, and {entry.email} waits to be let in again."
    :secretary => "a secretary"
    :admin => "an admin"
  }

  "{entry.name} keeps their record. {entry.email} stays {role}, and keeps that role and their access. Roles are changed under Accounts."
}
