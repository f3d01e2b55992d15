// One route: its wall, and what its testers have found.
import icons { Icon }
import ../../share/cards { all_methods }
import ../../share/sequences { HoldNumber, Sequence }
import ../../src/route_page { RoutePage }
import ./bypass_cards { BypassCards }
import ./card_order { CardOrder }
import ./history { Changes, OutOfDate }
import ./layout { BackLink }
import ./method_card { MethodCard }
import ./notice
import ./posting
import ./repeats { RepeatDialog }
import ./shell { Shell }
import ./steps { PlainSteps }
import ./wall_drawing { Marks, WallDrawing, WallKey }

// The wall shows the first method, until `draw` names another. If it names none, that's just the
// plan.
view RouteScreen(id: Text, edit draw: Text? = none) at "/routes/{id}" in Shell {
  live route = await Server.route_page.get(id)
  var last_order = CardOrder()
  live order = @route.findings.map(found => @last_order.following(found)) else CardOrder()
  live bypasses = @order.cards
  live others = @route.findings?.other_methods else []
  live methods = all_methods(@bypasses, @others)
  live drawn =
    @methods.first_where(method => @draw is none or @draw == sequences.write(method.sequence))
  live marks = Marks {
    ..plan_marks(@route),
    climbed: @drawn?.sequence else [],
    skipped: @bypasses.first_where(
      card => card.methods.any(it => it.sequence == @drawn?.sequence)
    )?.seen.skipped else [],
  }

  var asked_about: Sequence? = none

  task remember_order {
    restart on @route.findings

    @last_order = @order
  }

  // Picking the method that's already drawn takes it off.
  fn pick(sequence: List<HoldNumber>) {
    @draw = if sequence == @marks.climbed { "plan" } else { sequences.write(sequence) }
    Window.scroll_into_view("wall")
  }

  fn repeat(sequence: Sequence) {
    notice.end()  // It would seem to speak of this attempt.
    @asked_about = if posting.has_to_ask(@route, sequence, none) { sequence } else { none }
    if @asked_about is none { repeats.send(@route, sequence, none) }
  }

  <title>{@route.name}</title>
  <BackLink href="/competitions/{@route.competition_id}">{@route.competition_name}</BackLink>
  <header>
    <hgroup>
      <h1>{@route.name}</h1>
      <p class="named">{description(@route)}</p>
    </hgroup>
    if @route.may_set {
      <a class="button ghost" href="/routes/{id}/edit"><Icon name={icons.pencil}/>"Edit"</a>
      <a class="button" href="/routes/{id}/holds"><Icon name={icons.wrench}/>"Change a hold"</a>
    }
    <a class="button primary" href="/routes/{id}/attempt">
      <Icon name={icons.plus}/>"Post an attempt"
    </a>
  </header>

  // On a phone, the shortcuts come before even the wall.
  <div class="beside-wall" class.with-lead={not @bypasses.is_empty()}>
    if not @bypasses.is_empty() {
      <Cards id="shortcuts" title="Shortcuts" count={@bypasses.size}>
        <BypassCards
          route_id={id}
          may_answer={@route.may_set}
          cards={@bypasses}
          drawn={@marks.climbed}
          on.draw={pick(value)}
          on.repeat={repeat(value)}
        />
      </Cards>
    }
    <aside id="wall">
      <WallDrawing holds={@route.holds} color={@route.color} marks={@marks}/>
      <WallKey marks={@marks}/>
    </aside>
    <div class="stack findings">
      if @route.findings is some(findings) {
        <section id="plan" class="stack">
          <h2>"The plan"</h2>
          <PlainSteps sequence={findings.sequence} required={findings.required}/>
        </section>
        if not @others.is_empty() {
          title = if @bypasses.is_empty() { "Methods" } else { "Other methods" }
          <Cards id="methods" title={title} count={@others.size}>
            for method in @others key sequences.write(method.sequence) {
              <MethodCard
                route_id={id}
                method={method}
                is_drawn={method.sequence == @marks.climbed}
                on.draw={pick(method.sequence)}
                on.repeat={repeat(method.sequence)}
              />
            }
          </Cards>
        }
        if @methods.is_empty() {
          <p class="empty">"Nobody has tried this route as it is now."</p>
        }
        if not findings.out_of_date.is_empty() {
          <OutOfDate route_id={id} attempts={findings.out_of_date}/>
        }
      } else {
        <p class="empty">
          "Climb it your own way first. Once you've posted an attempt, you'll see the plan and what the others found."
        </p>
      }
      if not @route.changes.is_empty() { <Changes changes={@route.changes}/> }
    </div>
  </div>

  // An earlier repeat's notice may come late, and mustn't be over the form.
  if @asked_about is some(sequence) and not notice.is_up() {
    <RepeatDialog route={@route} sequence={sequence} on.close={@asked_about = none}/>
  }
}

view Cards(title: Str, count: Int, children: view(), ...section) {
  <section class="stack" tabindex="-1" ...>
    <h2>{title} " " <span class="badge">"{count}"</span></h2>
    children()
  </section>
}

// As much of the plan as this person may see.
pub fn plan_marks(route: RoutePage) -> Marks {
  Marks {
    start: route.start,
    top: route.top,
    plan: route.findings?.sequence else [],
    required: route.findings?.required else [],
  }
}

fn description(route: RoutePage) -> Text {
  parts: List<Text> = [route.grade, "{route.color.label} holds", "Set by {route.setter}"]
  parts.filter(part => not part.is_blank()).join(" · ")
}
