// The bypasses that no setter has answered.
import icons { Icon }
import router
import widgets/relative_time { RelativeTime }
import widgets/toasts
import ../../share/sequences
import ../../src/shortcuts { Alert, Alerts }
import ./steps { Steps }
import ./wording

pub view AlertList(alerts: Alerts, names_competition: Bool = false) {
  live count = alerts.ids.size

  if @count > 0 {
    <div id="alerts" class="stack">
      <h2><Icon name={icons.zap}/>{@count.with_noun("new shortcut", "new shortcuts")}</h2>
      <ul class="cards">
        for alert in alerts.newest {
          <AlertCard alert={alert} names_competition={names_competition}/>
        }
      </ul>
      if @count > alerts.newest.size {
        <p>"These are the newest {alerts.newest.size}. A route's page has all of its own."</p>
      }
    </div>
  }
}

view AlertCard(alert: Alert, names_competition: Bool) {
  live crossing = sequences.write(alert.bypass.crossing)
  live repeats = alert.attempt_count - 1

  <li>
    <a
      class="card stack"
      href={address(alert)}
      aria-label="{alert.route_name}: skips {skipped(alert)}, by {@crossing}"
    >
      <p class="row">
        <strong class="route-name holds-{alert.color.name}">{alert.route_name}</strong>
        if names_competition { <small class="muted">{alert.competition_name}</small> }
      </p>
      <h3>"Skips {skipped(alert)}"</h3>
      <p class="crossing">"By {@crossing}"</p>
      <Steps steps={alert.steps}/>
      if not alert.first.comment.is_blank() { <q>{alert.first.comment}</q> }
      <small class="muted">
        <span class="finder named">"Found by {alert.first.tester}"</span>
        " "
        <RelativeTime at={alert.first.at} is_past={true}/>
        if @repeats > 0 {
          <span class="repeats">" · {@repeats.with_noun("repeat", "repeats")}"</span>
        }
      </small>
    </a>
  </li>
}

// Shows a toast for each listed alert that's raised while the page is open, and never for the same
// one twice.
pub view AlertToasts(alerts: Alerts) {
  var known = Set.of(alerts.ids)

  task announce_new_alerts {
    restart on alerts

    for alert in alerts.newest {
      if not @known.has(alert.id) { announce(alert) }
    }

    @known.extend(alerts.ids)
  }
}

action announce(alert: Alert) {
  overlap if running

  text = "New shortcut on {alert.route_name}: it skips {skipped(alert)}."
  if await toasts.show_with_button(text, "Show", kind: :warning) { router.push(address(alert)) }
}

fn skipped(alert: Alert) -> Text { wording.holds(alert.bypass.skipped) }

fn address(alert: Alert) -> Href {
  "/routes/{alert.route_id}?draw={sequences.write(alert.sequence)}"
}
