// The forms that post an evening and change one.
import editing { Draft }
import widgets/dialog
import ../../src/evenings { Notice }
import ./layout { Field, FormButtons }

// Most leagues meet weekly, so the form suggests a week after the `latest` evening.
pub view PostEveningDialog(latest: Notice?, on.close) {
  var draft = Draft<Notice>.blank().preset((edit new) => {
    if latest is some(last) and last.date.plus_days(7) is some(date) {
      new.set(Notice { ..last, date, note: "" })
    }
  })

  <dialog.Dialog aria-label="New evening" on.close={on.close()}>
    <h2>"New evening"</h2>
    <form
      edits={edit @draft}
      key={1}
      on.submit={
        _ = await Server.evenings.post(form)
        await on.close()
      }
    >
      <NoticeFields notice={edit @draft}/>
      <FormButtons label="Post evening" on.cancel={on.close()}/>
    </form>
  </dialog.Dialog>
}

pub view EditEveningDialog(id: Text, notice: Notice, on.close) {
  var draft = Draft.of(notice)

  <dialog.Dialog aria-label="Edit the evening" on.close={on.close()}>
    <h2>"Edit the evening"</h2>
    <form
      edits={edit @draft}
      key={id}
      on.submit={
        await Server.evenings.update(id, form)
        await on.close()
      }
    >
      <NoticeFields notice={edit @draft}/>
      <FormButtons label="Save" on.cancel={on.close()}/>
    </form>
  </dialog.Dialog>
}

view NoticeFields(edit notice: Draft<Notice>) {
  <div class="field-pair">
    <Field label="Date" type="date" value={edit @notice.date} required autofocus/>
    <Field label="Time" type="time" value={edit @notice.time} required/>
    <Field label="Venue" value={edit @notice.venue} required/>
    <Field label="Tables" type="number" min="1" value={edit @notice.table_limit} required/>
  </div>
  <div><label>"Note for the members" <textarea value={edit @notice.note}></textarea></label></div>
}
