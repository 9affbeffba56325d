// Starting a weekend, and renaming or deleting it.
import calls
import editing { Draft }
import router
import widgets/dialog
import ../../share/plan { Heading }
import ../../src/weekends { Weekend }
import ./layout { Field }

pub view NewWeekendDialog(on.close) {
  var draft = Draft<Heading>.blank()

  <dialog.Dialog aria-label="A new weekend" on.close={on.close()}>
    <form
      edits={edit @draft}
      key={1}
      on.submit={
        id = await Server.weekends.start(form)
        router.push("/plan/{id}")
      }
    >
      <h2>"A new weekend"</h2>
      <HeadingFields heading={edit @draft}/>
      <footer>
        <button type="button" on.click={on.close()}>"Cancel"</button>
        <button class="primary">"Start planning"</button>
      </footer>
    </form>
  </dialog.Dialog>
}

pub view SettingsDialog(weekend: Weekend, on.close) {
  live decision = calls.deciding_on(weekend)
  var draft = Draft.of(weekend.heading)

  fn delete() {
    detail = "The whole plan and every guest's itinerary will be gone for good."
    if await dialog.confirm(
      "Delete {weekend.heading.title}?",
      detail: detail,
      accept: "Delete",
      is_destructive: true,
    ) {
      await Server.weekends.delete(@decision.seen)
      router.push("/")
    }
  }

  <dialog.Dialog aria-label="Weekend settings" on.close={on.close()}>
    <form
      edits={edit @draft}
      key={weekend.id}
      on.submit={
        await Server.weekends.rename(weekend.id, form)
        on.close()
      }
    >
      <h2>"Weekend settings"</h2>
      <HeadingFields heading={edit @draft}/>
      <footer>
        <button type="button" class="ghost danger" on.click={await delete()}>
          "Delete weekend"
        </button>
        <button type="button" on.click={on.close()}>"Cancel"</button>
        <button class="primary">"Save"</button>
      </footer>
    </form>
  </dialog.Dialog>
}

view HeadingFields(edit heading: Draft<Heading>) {
  <Field
    label="Whose wedding is it?"
    placeholder="Nora & Sam"
    value={edit @heading.title}
    required
  />
  <Field label="Wedding day" type="date" value={edit @heading.wedding_day} required/>
}
