// One route: its wall, and what its testers have found.
import icons { Icon }
import ../../share/sequences { HoldNumber }
import ../../src/findings { ShownMethod }
import ../../src/route_page { RoutePage }
import ./history { Changes, OutOfDate }
import ./layout { BackLink }
import ./method_card { MethodCard }
import ./shell { Shell }
import ./steps { PlainSteps }
import ./wall_drawing { Marks, WallDrawing, WallKey }

// The wall shows the first method, until `draw` names another. If it names none, that's just the
// plan.
view RouteScreen(id: Text, edit draw: Text? = none) at "/routes/{id}" in Shell {
  live route = await Server.route_page.get(id)
  live methods = @route.findings?.methods else []
  live shortcuts = @methods.filter(method => method.bypass is not none)
  live others = @methods.filter(method => method.bypass is none)
  live drawn =
    @methods.first_where(method => @draw is none or @draw == sequences.write(method.sequence))
  live marks = Marks {
    ..plan_marks(@route),
    climbed: @drawn?.sequence else [],
    skipped: @drawn?.bypass?.skipped else [],
  }

  fn pick(sequence: List<HoldNumber>) {
    @draw = if sequence.is_empty() { "plan" } else { sequences.write(sequence) }
    Window.scroll_into_view("wall")
  }

  <title>{@route.name}</title>
  <BackLink href="/competitions/{@route.competition_id}">{@route.competition_name}</BackLink>
  <header>
    <hgroup>
      <h1>{@route.name}</h1>
      <p>{description(@route)}</p>
    </hgroup>
    if @route.may_set {
      <a class="button ghost" href="/routes/{id}/edit"><Icon name={icons.pencil}/>"Edit"</a>
      <a class="button" href="/routes/{id}/holds"><Icon name={icons.wrench}/>"Change a hold"</a>
    }
    <a class="button primary" href="/routes/{id}/attempt">
      <Icon name={icons.plus}/>"Post an attempt"
    </a>
  </header>

  // On a phone, the shortcuts come before even the wall.
  <div class="beside-wall" class.with-lead={not @shortcuts.is_empty()}>
    if not @shortcuts.is_empty() {
      <Methods
        id="shortcuts"
        title="Shortcuts"
        route={@route}
        methods={@shortcuts}
        drawn={@marks.climbed}
        on.draw={pick(value)}
      />
    }
    <aside id="wall">
      <WallDrawing holds={@route.holds} color={@route.color} marks={@marks}/>
      <WallKey marks={@marks}/>
    </aside>
    <div class="stack findings">
      if @route.findings is some(findings) {
        <section id="plan" class="stack">
          <h2>"The plan"</h2>
          <PlainSteps sequence={findings.sequence} required={findings.required}/>
        </section>
        if not @others.is_empty() {
          title = if @shortcuts.is_empty() { "Methods" } else { "Other methods" }
          <Methods
            id="methods"
            title={title}
            route={@route}
            methods={@others}
            drawn={@marks.climbed}
            on.draw={pick(value)}
          />
        }
        if @methods.is_empty() {
          <p class="empty">"Nobody has tried this route as it is now."</p>
        }
        if not findings.out_of_date.is_empty() {
          <OutOfDate route_id={id} attempts={findings.out_of_date}/>
        }
      } else {
        <p class="empty">
          "Climb it your own way first. Once you've posted an attempt, you'll see the plan and what the others found."
        </p>
      }
      if not @route.changes.is_empty() { <Changes changes={@route.changes}/> }
    </div>
  </div>
}

view Methods(
  title: Str,
  route: RoutePage,
  methods: [ShownMethod],
  drawn: [HoldNumber],
  on.draw: List<HoldNumber>,
  ...section,
) {
  <section class="stack" tabindex="-1" ...>
    <h2>{title} " " <span class="badge">"{methods.size}"</span></h2>
    for method in methods key sequences.write(method.sequence) {
      is_drawn = method.sequence == drawn
      <MethodCard
        route_id={route.id}
        may_answer={route.may_set}
        method={method}
        is_drawn={is_drawn}
        on.draw={on.draw(if is_drawn { [] } else { method.sequence })}
      />
    }
  </section>
}

// As much of the plan as this person may see.
pub fn plan_marks(route: RoutePage) -> Marks {
  Marks {
    start: route.start,
    top: route.top,
    plan: route.findings?.sequence else [],
    required: route.findings?.required else [],
  }
}

fn description(route: RoutePage) -> Text {
  parts: List<Text> = [route.grade, "{route.color.label} holds", "Set by {route.setter}"]
  parts.filter(part => not part.is_blank()).join(" · ")
}
