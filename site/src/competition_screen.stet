// One competition. For its setters, new shortcuts come before everything else.
import icons { Icon }
import ../../src/board
import ../../src/competitions
import ../../src/shortcuts
import ./alerts { AlertList }
import ./layout { BackLink }
import ./route_table { RouteTable }
import ./shell { Shell }
import ./wording

view CompetitionScreen(id: Text) at "/competitions/{id}" in Shell {
  live overview = await Server.competitions.overview(id)
  live routes = await Server.board.routes(id)
  live alerts = await Server.shortcuts.alerts(id)

  <title>{@overview.details.name}</title>
  <BackLink href="/">"All competitions"</BackLink>
  <header>
    <hgroup>
      <h1>{@overview.details.name}</h1>
      <p>{wording.day(@overview.details.date)}</p>
    </hgroup>
    if @overview.may_manage {
      <a class="button ghost" href="/competitions/{id}/edit"><Icon name={icons.pencil}/>"Edit"</a>
    }
    <a class="button" href="/competitions/{id}/crew" aria-label="Crew">
      <Icon name={icons.users}/>
      "Crew"
      if @overview.waiting_count > 0 {
        <span class="badge warning">"{@overview.waiting_count} waiting"</span>
      }
    </a>
    if @overview.may_set_routes {
      <a class="button primary" href="/competitions/{id}/new-route">
        <Icon name={icons.plus}/>"New route"
      </a>
    }
  </header>
  <AlertList alerts={@alerts}/>
  if not @routes.is_empty() {
    <RouteTable rows={@routes} is_setter={@overview.may_set_routes}/>
  } else if @overview.may_set_routes {
    <p class="empty">
      "There are no routes yet. Add the first, and then bring in your testers from the Crew page."
    </p>
  } else {
    <p class="empty">"There are no routes to test yet. They'll appear here as they're set."</p>
  }
}
