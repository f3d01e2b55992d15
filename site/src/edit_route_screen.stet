// A setter edits a route's name, plan and hard section, or deletes it.
import calls
import drafts
import editing { Draft }
import router
import widgets/dialog
import ../../src/route_page
import ../../src/setting
import ./layout { BackLink }
import ./route_fields { RouteFields }
import ./shell { Shell }
import ./wall_drawing { WallDrawing }

view EditRouteScreen(id: Text) at "/routes/{id}/edit" in Shell {
  live route = await Server.route_page.get(id)
  live editable = await Server.setting.editable(id)
  live decision = calls.deciding_on(@editable.summary)
  var draft = Draft.of(@editable.details)

  fn delete() {
    attempts = @editable.summary.attempt_count.with_noun("attempt", "attempts")
    detail = "Its {attempts} will go too. That can't be undone."
    if await dialog.confirm(
      "Delete {@route.name}?",
      detail: detail,
      accept: "Delete",
      is_destructive: true,
    ) {
      competition_id = copy @route.competition_id
      await Server.setting.delete(@decision.seen)
      router.push("/competitions/{competition_id}")
    }
  }

  <title>"Edit {@route.name}"</title>
  <BackLink href="/routes/{id}">{@route.name}</BackLink>
  <header>
    <h1>"Edit the route"</h1>
    if @editable.may_delete {
      <button class="ghost danger" on.click={await delete()}>"Delete route"</button>
    }
  </header>
  <div class="beside-wall">
    <aside>
      <WallDrawing
        holds={@route.holds}
        color={@draft.color.value() else @route.color}
        marks={route_fields.marks_of(@draft)}
        is_tappable={true}
        on.tap_hold={route_fields.add_to_plan(edit @draft, value)}
      />
      <p class="muted">
        "Tap a hold to add it to the sequence. Attempts that have been posted will be judged by the new plan."
      </p>
    </aside>
    <form
      class="card"
      edits={edit @draft}
      key={id}
      on.submit={
        await Server.setting.update(id, form)
        router.push("/routes/{id}")
      }
    >
      <RouteFields draft={edit @draft}/>
      <drafts.Autosave name="route"/>
      <footer>
        <button
          type="button"
          on.click={
            form.reset()
            router.push("/routes/{id}")
          }
        >
          "Cancel"
        </button>
        <button class="primary">"Save"</button>
      </footer>
    </form>
  </div>
}
