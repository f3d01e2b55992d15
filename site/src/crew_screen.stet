// A competition's crew. Its head setters also get the link to join, and let people in.
import avatar { Avatar }
import browser { window }
import calls
import icons { Icon }
import router
import widgets/dialog
import widgets/menus
import widgets/toasts
import ../../src/competitions
import ../../src/crew { Colleague }
import ../../src/state { CrewRole }
import ./layout { BackLink }
import ./shell { Shell }

view CrewScreen(id: Text) at "/competitions/{id}/crew" in Shell {
  live overview = await Server.competitions.overview(id)
  live everyone = await Server.crew.list(id)
  live waiting = @everyone.people.filter(person => person.position.role == :waiting)
  live let_in = @everyone.people.filter(person => person.position.role != :waiting)

  fn leave() {
    detail = "Your attempts stay in the log. To come back, you'd have to be let in again."
    if await dialog.confirm("Leave this crew?", detail: detail, accept: "Leave") {
      await Server.crew.leave(id)
      router.push("/")
    }
  }

  <title>"Crew of {@overview.details.name}"</title>
  <BackLink href="/competitions/{id}">{@overview.details.name}</BackLink>
  <header>
    <h1>"Crew"</h1>
    if @everyone.may_leave { <button on.click={await leave()}>"Leave the crew"</button> }
  </header>
  if @everyone.may_invite { <CrewLink competition_id={id}/> }
  if not @waiting.is_empty() {
    <h2>"Waiting to be let in"</h2>
    <People id="waiting" competition_id={id} people={@waiting}/>
    <h2>"On the crew"</h2>
  }
  <People id="crew" competition_id={id} people={@let_in}/>
}

view CrewLink(competition_id: Text) {
  var link = ""

  // Only a browser knows the site's address.
  task find_link { @link = "{window.origin}/join/{competition_id}" }

  <div class="card stack">
    <p>
      "Send this link to your setters and testers. Nobody sees a route until you've let them in."
    </p>
    <div class="row">
      <input class="grow" aria-label="The crew's link" value={@link} readonly/>
      <button
        on.click={if await Clipboard.write(@link) { toasts.show("Link copied", kind: :success) }}
      >
        <Icon name={icons.link}/>
        "Copy link"
      </button>
    </div>
  </div>
}

view People(competition_id: Text, people: [Colleague], ...ul) {
  <ul class="list crew" tabindex="-1" ...>
    for person in people key person.position.person_id {
      <PersonRow competition_id={competition_id} person={person}/>
    }
  </ul>
}

view PersonRow(competition_id: Text, person: Colleague) {
  live decision = calls.deciding_on(person.position)
  live role = person.position.role

  fn give(new_role: CrewRole) {
    await Server.crew.set_role(competition_id, @decision.seen, new_role)
  }

  fn remove() { await Server.crew.remove(competition_id, @decision.seen) }

  <li>
    <Avatar name={person.name}/>
    <div>
      <span class="name">{person.name}</span>
      if person.email is some(email) { <small class="named">{email}</small> }
    </div>
    if @role == :waiting {
      <span class="row">
        <button aria-label="Let {person.name} in as a tester" on.click={await give(:tester)}>
          "Let in as tester"
        </button>
        <button aria-label="Let {person.name} in as a setter" on.click={await give(:setter)}>
          "Let in as setter"
        </button>
        <button class="ghost" aria-label="Decline {person.name}" on.click={await remove()}>
          "Decline"
        </button>
      </span>
    } else if person.may_change {
      <menus.Menu aria-label="Role of {person.name}">
        view label() { {@role.label} <Icon name={icons.chevron_down}/> }
        for choice in CrewRole.all.filter(it => it != :waiting) key choice {
          <menus.RadioItem checked={choice == @role} on.click={await give(choice)}>
            {choice.label}
          </menus.RadioItem>
        }
        <menus.MenuItem class="danger" on.click={await remove()}>
          "Remove from the crew"
        </menus.MenuItem>
      </menus.Menu>
    } else {
      <span class="badge">{@role.label}</span>
    }
  </li>
}
