// A head setter edits a competition's name and date, or deletes it.
import calls
import editing { Draft }
import router
import widgets/dialog
import ../../src/competitions
import ./layout { BackLink, Field }
import ./shell { Shell }

view EditCompetitionScreen(id: Text) at "/competitions/{id}/edit" in Shell {
  live overview = await Server.competitions.overview(id)
  live decision = calls.deciding_on(@overview.summary)
  var draft = Draft.of(@overview.details)

  fn delete() {
    routes = @overview.summary.route_count.with_noun("route", "routes")
    detail = "Its {routes} and all attempts will go too. That can't be undone."
    if await dialog.confirm(
      "Delete {@overview.details.name}?",
      detail: detail,
      accept: "Delete",
      is_destructive: true,
    ) {
      await Server.competitions.delete(@decision.seen)
      router.push("/")
    }
  }

  <title>"Edit {@overview.details.name}"</title>
  <BackLink href="/competitions/{id}">{@overview.details.name}</BackLink>
  if not @overview.may_manage {
    <h1>"Only a head setter can edit a competition."</h1>
    return
  }
  <header>
    <h1>"Edit the competition"</h1>
    <button class="ghost danger" on.click={await delete()}>"Delete competition"</button>
  </header>
  <form
    class="card short-form"
    edits={edit @draft}
    key={id}
    on.submit={
      await Server.competitions.update(id, form)
      router.push("/competitions/{id}")
    }
  >
    <Field label="Name" value={edit @draft.name} required autocomplete="off"/>
    <Field label="Date, if you know it" type="date" value={edit @draft.date}/>
    <footer>
      <button type="button" on.click={router.push("/competitions/{id}")}>"Cancel"</button>
      <button class="primary">"Save"</button>
    </footer>
  </form>
}
