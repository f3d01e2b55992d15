// The first screen lists the user's competitions, below any new shortcuts in those that they set
// for.
import icons { Icon }
import router
import widgets/dialog
import ../../src/competitions { ListedCompetition }
import ../../src/shortcuts
import ./alerts { AlertList }
import ./layout { Field }
import ./wording
import ./shell { Shell }

view HomeScreen() at "/" in Shell {
  live mine = await Server.competitions.mine()
  live alerts = await Server.shortcuts.alerts(none)
  var is_starting = false

  <AlertList alerts={@alerts} names_competition={true}/>
  <header>
    <h1>"Your competitions"</h1>
    <button class="primary" on.click={@is_starting = true}>
      <Icon name={icons.plus}/>
      "New competition"
    </button>
  </header>
  if @mine.is_empty() {
    <p class="empty">
      "Start a competition to set its routes. If you're here to test, ask your head setter for the crew's link."
    </p>
  }
  <ul class="cards">
    for competition in @mine { <CompetitionCard competition={competition}/> }
  </ul>
  if @is_starting { <NewCompetitionDialog on.close={@is_starting = false}/> }
}

view CompetitionCard(competition: ListedCompetition) {
  live is_waiting = competition.role == :waiting

  <li>
    <a
      class="card stack"
      href={if @is_waiting { "/join/{competition.id}" } else { "/competitions/{competition.id}" }}
      aria-label={competition.details.name}
    >
      <hgroup>
        <h2>{competition.details.name}</h2>
        <p>{wording.day(competition.details.date)}</p>
      </hgroup>
      <p class="row">
        <span class="badge" class.warning={@is_waiting}>{competition.role.label}</span>
      </p>
    </a>
  </li>
}

view NewCompetitionDialog(on.close) {
  <dialog.Dialog aria-label="New competition" on.close={on.close()}>
    <h2>"New competition"</h2>
    <form
      on.submit={
        id = await Server.competitions.start(form)
        router.push("/competitions/{id}")
      }
    >
      <Field label="Name" name="name" required autofocus autocomplete="off"/>
      <Field label="Date, if you know it" name="date" type="date"/>
      <footer>
        <button type="button" on.click={on.close()}>"Cancel"</button>
        <button class="primary">"Start"</button>
      </footer>
    </form>
  </dialog.Dialog>
}
