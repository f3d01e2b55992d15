// One competition.
import icons { Icon }
import ../../src/competitions
import ./layout { BackLink }
import ./shell { Shell }
import ./wording

view CompetitionScreen(id: Text) at "/competitions/{id}" in Shell {
  live overview = await Server.competitions.overview(id)

  <title>{@overview.details.name}</title>
  <BackLink href="/">"All competitions"</BackLink>
  <header>
    <hgroup>
      <h1>{@overview.details.name}</h1>
      <p>{wording.day(@overview.details.date)}</p>
    </hgroup>
    <a class="button" href="/competitions/{id}/crew" aria-label="Crew">
      <Icon name={icons.users}/>
      "Crew"
      if @overview.waiting_count > 0 {
        <span class="badge warning">"{@overview.waiting_count} waiting"</span>
      }
    </a>
    if @overview.may_set_routes {
      <a class="button primary" href="/competitions/{id}/new-route">
        <Icon name={icons.plus}/>"New route"
      </a>
    }
  </header>
}
