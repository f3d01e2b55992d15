// The shortcuts that no setter has answered.
import icons { Icon }
import router
import widgets/relative_time { RelativeTime }
import widgets/toasts
import ../../share/sequences
import ../../src/shortcuts { Alert }
import ./steps { Steps }
import ./wording

pub view AlertList(alerts: [Alert], names_competition: Bool = false) {
  if not alerts.is_empty() {
    <div id="alerts" class="stack">
      <h2><Icon name={icons.zap}/>{alerts.size.with_noun("new shortcut", "new shortcuts")}</h2>
      <ul class="cards">
        for alert in alerts {
          <AlertCard alert={alert} names_competition={names_competition}/>
        }
      </ul>
    </div>
  }
}

view AlertCard(alert: Alert, names_competition: Bool) {
  live first = alert.method.attempts[0]
  live repeats = alert.method.attempts.size - 1

  <li>
    <a
      class="card stack"
      href={address(alert)}
      aria-label="{alert.route_name}: skips {skipped(alert)}"
    >
      <p class="row">
        <strong class="route-name holds-{alert.color.name}">{alert.route_name}</strong>
        if names_competition { <small class="muted">{alert.competition_name}</small> }
      </p>
      <h3>"Skips {skipped(alert)}"</h3>
      <Steps steps={alert.method.steps}/>
      if not @first.comment.is_blank() { <q>{@first.comment}</q> }
      <small class="muted">
        <span class="finder">"Found by {@first.tester}"</span>
        " "
        <RelativeTime at={@first.at} is_past={true}/>
        if @repeats > 0 {
          <span class="repeats">" · {@repeats.with_noun("repeat", "repeats")}"</span>
        }
      </small>
    </a>
  </li>
}

// Shows a toast for each alert that's raised while the page is open, and never for the same one
// twice.
pub view AlertToasts(alerts: List<Alert>) {
  var known = Set.of(alerts.map(alert => alert.id))

  task announce_new_alerts {
    restart on alerts

    for alert in alerts {
      if not @known.has(alert.id) { announce(alert) }
      @known.add(alert.id)
    }
  }
}

action announce(alert: Alert) {
  overlap if running

  text = "New shortcut on {alert.route_name}: it skips {skipped(alert)}."
  if await toasts.show_with_button(text, "Show", kind: :warning) { router.push(address(alert)) }
}

fn skipped(alert: Alert) -> Text { wording.holds(alert.method.shortcut?.skipped else []) }

fn address(alert: Alert) -> Href {
  "/routes/{alert.route_id}?draw={sequences.write(alert.method.sequence)}"
}
