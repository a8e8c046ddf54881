// One evening.
import calls
import icons { Icon }
import router
import widgets/dialog
import widgets/menus
import ../../src/account
import ../../src/charts { Chart }
import ../../src/schedule { EveningPage, ListedEvening }
import ../../src/sheets
import ./confirmed_seating { ConfirmedSeating }
import ./evening_dialogs { EditEveningDialog }
import ./evening_list { DateCard, EveningStatus, day_name, time_and_place }
import ./layout { Shell }
import ./proposal_panel { ProposalPanel }
import ./sheet_cards { SheetCards }
import ./sign_up_views { SignUpButton, SignUpList }
import ../../src/evenings
import ../../src/proposals

view EveningScreen(id: Text) at "/evenings/{id}" in Shell {
  live me = await Server.account.me()
  live page = await Server.schedule.one(id)
  live all_sheets = await Server.sheets.of_evening(id)
  live listed = @page.listed
  live notice = @listed.notice

  <title>{day_name(@notice.date)}</title>
  <header>
    <div class="row evening-title">
      <DateCard date={@notice.date}/>
      <hgroup><h1>{day_name(@notice.date)}</h1><p>{time_and_place(@notice)}</p></hgroup>
    </div>
    <EveningStatus listed={@listed}/>
    <SignUpButton listed={@listed}/>
    if @me.is_secretary and not @listed.is_final {
      <EveningMenu listed={@listed} chart={@page.chart}/>
    }
  </header>
  if not @notice.note.is_blank() { <p class="note">{@notice.note}</p> }
  <div class="with-sidebar">
    <div class="stack">
      // A player's own comes first, so that they needn't scroll past every table on a phone.
      <SheetCards
        title="Your score sheet"
        evening_id={id}
        sheets={@all_sheets.filter(it => @listed.place == :at_table(it.number))}
        is_secretary={@me.is_secretary}
      />
      <SeatingPanel page={@page} is_secretary={@me.is_secretary}/>
      <SheetCards
        title="Score sheets"
        evening_id={id}
        sheets={@all_sheets.filter(it => @listed.place != :at_table(it.number))}
        is_secretary={@me.is_secretary}
      />
    </div>
    <aside class="stack"><SignUpList page={@page}/></aside>
  </div>
}

view SeatingPanel(page: EveningPage, is_secretary: Bool) {
  live listed = page.listed

  if page.chart is some(chart) {
    <ConfirmedSeating
      id={@listed.id}
      chart={chart}
      may_mark={is_secretary and @listed.timing is not :coming}
    />
  } else if is_secretary and @listed.status is :open {
    <ProposalPanel listed={@listed}/>
  } else {
    <h2>"Seating"</h2>
    <p class="empty">
      match (@listed.status, @listed.timing) {
        (:canceled, _) => "This evening has been canceled, and doesn't count for anyone."
        (_, :over) => "This evening won't count for anyone unless the secretary confirms a seating."
        else => "The tables will show here once the secretary has confirmed the seating."
      }
    </p>
  }
}

view EveningMenu(listed: ListedEvening, chart: Chart?) {
  live decision = calls.deciding_on(listed.notice)
  live tables = (chart?.tables else []).map(table => table.seats.map(seat => seat.player_id))
  live seating_decision = calls.deciding_on(@tables)
  var is_editing = false

  action cancel() {
    skip if running

    is_sure = await dialog.confirm(
      "Cancel {day_name(listed.notice.date)}?",
      detail: "It won't count for anyone.",
      accept: "Cancel the evening",
      decline: "Keep it",
      is_destructive: true,
    )

    if is_sure { await Server.evenings.cancel(listed.id, @decision.seen) }
  }

  action reopen() {
    skip if running

    detail = "The seating is taken back until you confirm a new one."
    if await dialog.confirm("Reopen the sign-ups?", detail: detail, accept: "Reopen") {
      await Server.proposals.reopen(listed.id, @seating_decision.seen)
    }
  }

  action delete() {
    skip if running

    if await dialog.confirm(
      "Delete this evening for good?",
      accept: "Delete it",
      is_destructive: true,
    ) {
      await Server.evenings.remove(listed.id, @decision.seen)
      router.replace("/")
    }
  }

  <menus.Menu>
    view label() { "Manage" <Icon name={icons.chevron_down}/> }
    <menus.MenuItem on.click={@is_editing = true}>"Edit evening"</menus.MenuItem>
    if listed.status is :seated {
      <menus.MenuItem on.click={reopen()}>"Reopen sign-ups"</menus.MenuItem>
    }
    if listed.status is :canceled {
      <menus.MenuItem on.click={Server.evenings.restore(listed.id)}>
        "Put it back on"
      </menus.MenuItem>
      <menus.MenuItem on.click={delete()}>"Delete evening"</menus.MenuItem>
    } else {
      <menus.MenuItem on.click={cancel()}>"Cancel evening"</menus.MenuItem>
    }
  </menus.Menu>
  if @is_editing {
    <EditEveningDialog id={listed.id} notice={listed.notice} on.close={@is_editing = false}/>
  }
}
