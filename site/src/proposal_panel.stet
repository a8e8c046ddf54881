// Where a secretary proposes a seating and confirms it.
import calls
import icons { Icon }
import widgets/dialog
import widgets/toasts
import ../../src/charts { Seat }
import ../../src/proposals { ShownProposal }
import ../../src/schedule { ListedEvening }
import ./chart_view { ChartView }

pub view ProposalPanel(listed: ListedEvening) {
  live loaded = Server.proposals.current(listed.id)

  match @loaded {
    none => <p class="skeleton">"Loading the proposal"</p>
    some(none) => <NoProposal listed={listed}/>
    some(some(proposal)) => <Proposal listed={listed} proposal={proposal}/>
  }
}

view NoProposal(listed: ListedEvening) {
  <h2>"Seating"</h2>
  <div class="empty">
    if listed.seats == 0 {
      <p>"You can propose a seating once three have signed up."</p>
    } else if listed.seating_was_taken_back {
      <p>
        "The confirmed seating no longer stands. A new one will keep as many players at their tables as it can."
      </p>
      <ProposeButton listed={listed} label="Propose a seating"/>
    } else {
      <p>
        "Propose a seating when the sign-ups look complete. Members won't see it until you confirm it."
      </p>
      <ProposeButton listed={listed} label="Propose a seating"/>
    }
  </div>
}

view ProposeButton(listed: ListedEvening, label: Str) {
  <button
    class="primary"
    disabled={listed.seats == 0}
    on.click={await Server.proposals.propose(listed.id)}
  >
    <Icon name={icons.shuffle}/>
    {label}
  </button>
}

view Proposal(listed: ListedEvening, proposal: ShownProposal) {
  live decision = calls.deciding_on(proposal.version)
  live is_stale = not proposal.changes.is_empty()
  var chosen: Seat? = none  // the first of two players to swap

  action choose(seat: Seat) {
    skip if running

    first = replace(edit @chosen, none) else {
      @chosen = seat
      return
    }

    if first.player_id == seat.player_id { return }
    await Server.proposals.swap(listed.id, @decision.seen, first.player_id, seat.player_id)
  }

  // Only the server knows whether the evening is over by the time that the press reaches it.
  fn confirm() {
    await Server.proposals.confirm(listed.id, @decision.seen) catch refusal {
      if refusal.code != "would_be_final" { fail refusal }
      is_sure = await dialog.confirm(
        "Confirm this seating for good?",
        detail: "This evening is over, so its seating can't be changed afterward. The tables have to be those that were played, or their score sheets can't be entered.",
        accept: "Confirm for good",
        decline: "Keep the proposal",
        is_destructive: true,
      )

      if not is_sure { return }
      await Server.proposals.confirm(listed.id, @decision.seen, may_be_final: true)
    }

    toasts.show("The seating is confirmed, and members can see it.", kind: :success)
  }

  <div class="row">
    <hgroup><h2>"Proposed seating"</h2><p class="summary">{summary(proposal)}</p></hgroup>
    <button
      class="end"
      class.primary={not @is_stale}
      disabled={@is_stale}
      on.click={await confirm()}
    >
      <Icon name={icons.check}/>
      "Confirm seating"
    </button>
  </div>
  if @is_stale {
    <div class="alert warning out-of-date" role="status">
      <p><b>"This seating is out of date. "</b><span>{proposal.changes.join(" ")}</span></p>
      <ProposeButton listed={listed} label="Propose again"/>
    </div>
  } else if proposal.chart.tables.size > 1 {
    <p class="muted hint" role="status">
      if @chosen is some(first) {
        "Now choose who swaps with {first.name}."
      } else {
        "To change it, press the arrows on two players, and they swap tables."
      }
    </p>
  }
  <div class="stack" class.stale={@is_stale}>
    <ChartView chart={proposal.chart}>
      view control(seat) {
        if not @is_stale and proposal.chart.tables.size > 1 {
          <button
            class="ghost icon small seat-button"
            title="Swap"
            aria-label="Swap {seat.name}"
            aria-pressed={@chosen?.player_id == seat.player_id}
            on.click={choose(seat)}
          >
            <Icon name={icons.arrow_left_right}/>
          </button>
        }
      }
    </ChartView>
  </div>
}

fn summary(proposal: ShownProposal) -> Text {
  tables = proposal.chart.tables
  repeats =
    tables.sum(table => Int(table.repeats.size)).with_noun("repeat pairing", "repeat pairings")
  "{tables.sum(table => Int(table.seats.size))} seated · {proposal.chart.waiting.size} waiting · {repeats}"
}
