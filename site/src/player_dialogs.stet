// The forms that add a player, let a newcomer in, and rename a player.
import editing { Draft }
import text_search
import widgets/combobox
import widgets/dialog
import ../../src/players { Newcomer, RosterEntry }
import ./layout { Field, FormButtons }

pub view AddPlayerDialog(on.close) {
  <dialog.Dialog aria-label="Add a player" on.close={on.close()}>
    <h2>"Add a player"</h2>
    <form
      on.submit={
        _ = await Server.players.add(form)
        await on.close()
      }
    >
      <p class="muted">
        "This is for someone who has no account, and tells you when they can come. To give someone an account, invite them under Accounts."
      </p>
      <Field label="Name" name="name" required autocomplete="off" autofocus/>
      <FormButtons label="Add player" on.cancel={on.close()}/>
    </form>
  </dialog.Dialog>
}

pub view LetInDialog(newcomer: Newcomer, roster: List<RosterEntry>, on.close) {
  var typed = newcomer.name
  live unlinked = roster.filter(entry => entry.email.is_empty()).map(entry => Text(entry.name))

  <dialog.Dialog aria-label="Put on the roster" on.close={on.close()}>
    <h2>"Put {newcomer.name} on the roster"</h2>
    // allow(unchecked-edit): the name is only a suggestion, and replaces nothing
    <form
      on.submit={
        await Server.players.let_in(newcomer.account_id, form)
        await on.close()
      }
    >
      <label>
        "Name on the roster"
        <combobox.Combobox
          name="name"
          required
          text={@typed}
          options={@unlinked.filter(name => text_search.contains(name, @typed))}
          on.input={@typed = value}
          on.pick={@typed = value}
        >
          view row(name) { {name} }
        </combobox.Combobox>
      </label>
      <p class="muted">
        "If they've been playing without an account, give the name that they have on the roster, and they keep their record."
      </p>
      <FormButtons label="Put on the roster" on.cancel={on.close()}/>
    </form>
  </dialog.Dialog>
}

pub view RenameDialog(entry: RosterEntry, on.close) {
  var draft = Draft.of(entry.name)

  <dialog.Dialog aria-label="Rename a player" on.close={on.close()}>
    <h2>"Rename {entry.name}"</h2>
    <form
      edits={edit @draft}
      key={entry.id}
      on.submit={
        await Server.players.rename(entry.id, form)
        await on.close()
      }
    >
      <Field label="Name" value={edit @draft} required autofocus/>
      <FormButtons label="Save" on.cancel={on.close()}/>
    </form>
  </dialog.Dialog>
}
