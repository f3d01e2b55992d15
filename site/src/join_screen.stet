// Where the crew's link leads.
import ../../src/crew
import ./shell { Shell }
import ./wording

view JoinScreen(id: Text) at "/join/{id}" in Shell {
  live invitation = await Server.crew.invitation(id)

  <title>"Join {@invitation.details.name}"</title>
  <div class="card stack sign-in">
    <hgroup>
      <h1>{@invitation.details.name}</h1>
      <p>{wording.day(@invitation.details.date)}</p>
    </hgroup>
    match @invitation.role {
      none => {
        <p>
          "Its routes are secret, so a head setter lets each person in. They'll see your name and email address."
        </p>
        <button class="primary" on.click={await Server.crew.ask_to_join(id)}>"Ask to join"</button>
      }
      some(:waiting) => {
        <p role="status">"You've asked to join. This page will change when you're let in."</p>
        <button on.click={await Server.crew.leave(id)}>"Take back my request"</button>
      }
      some(role) => {
        <p role="status">"You're on the crew, as a {role.label.lower_ascii()}."</p>
        <a class="button primary" href="/competitions/{id}">"See the routes"</a>
      }
    }
  </div>
}
