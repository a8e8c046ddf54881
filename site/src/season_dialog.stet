// The forms that start a season and change one.
import calls
import editing { Draft }
import locale
import router
import widgets/dialog
import ../../src/seasons { ListedSeason, SeasonDetails }
import ./layout { Field, FormButtons }

pub view NewSeasonDialog(on.close) {
  var draft = Draft<SeasonDetails>.blank()
    .preset((edit new) => new.time_zone.set(locale.zone_name() else "UTC"))

  <dialog.Dialog aria-label="Start a season" on.close={on.close()}>
    <h2>"Start a season"</h2>
    <form
      edits={edit @draft}
      key={1}
      on.submit={
        id = await Server.seasons.add(form)
        await on.close()
        router.push("/season?id={id}")
      }
    >
      <SeasonFields season={edit @draft}/>
      <FormButtons label="Start season" on.cancel={on.close()}/>
    </form>
  </dialog.Dialog>
}

pub view EditSeasonDialog(listed: ListedSeason, on.close) {
  var draft = Draft.of(listed.details)
  live decision = calls.deciding_on(listed)

  action delete() {
    skip if running

    if await dialog.confirm(
      "Delete {listed.details.name}?",
      accept: "Delete",
      is_destructive: true,
    ) {
      await Server.seasons.remove(@decision.seen)
      await on.close()
      router.replace("/season")
    }
  }

  <dialog.Dialog aria-label="Edit the season" on.close={on.close()}>
    <h2>"Edit the season"</h2>
    <form
      edits={edit @draft}
      key={listed.id}
      on.submit={
        await Server.seasons.update(listed.id, form)
        await on.close()
      }
    >
      <SeasonFields season={edit @draft}/>
      <FormButtons label="Save" on.cancel={on.close()}>
        <button type="button" class="ghost end" on.click={delete()}>"Delete season"</button>
      </FormButtons>
    </form>
  </dialog.Dialog>
}

view SeasonFields(edit season: Draft<SeasonDetails>) {
  <Field label="Name" value={edit @season.name} placeholder="Spring league" required autofocus/>
  <div class="field-pair">
    <Field label="First day" type="date" value={edit @season.first_day} required/>
    <Field label="Last day" type="date" value={edit @season.last_day} required/>
    <Field
      label="Evenings required"
      type="number"
      min="1"
      value={edit @season.required_evenings}
      required
    />
    <Field label="Time zone" value={edit @season.time_zone} required/>
  </div>
}
