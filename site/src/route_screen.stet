// One route: its wall, and what its testers have found.
import ../../src/route_page { RoutePage }
import ./layout { BackLink }
import ./shell { Shell }
import ./wall_drawing { Marks, WallDrawing, WallKey }

view RouteScreen(id: Text) at "/routes/{id}" in Shell {
  live route = await Server.route_page.get(id)
  live marks = plan_marks(@route)

  <title>{@route.name}</title>
  <BackLink href="/competitions/{@route.competition_id}">{@route.competition_name}</BackLink>
  <header>
    <hgroup>
      <h1>{@route.name}</h1>
      <p>{description(@route)}</p>
    </hgroup>
  </header>
  <div class="beside-wall">
    <aside>
      <WallDrawing holds={@route.holds} color={@route.color} marks={@marks}/>
      <WallKey marks={@marks}/>
    </aside>
  </div>
}

// As much of the plan as this person may see.
pub fn plan_marks(route: RoutePage) -> Marks {
  Marks {
    start: route.start,
    top: route.top,
    plan: route.findings?.sequence else [],
    required: route.findings?.required else [],
  }
}

fn description(route: RoutePage) -> Text {
  parts: List<Text> = [route.grade, "{route.color.label} holds", "Set by {route.setter}"]
  parts.filter(part => not part.is_blank()).join(" · ")
}
