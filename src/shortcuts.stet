// The alerts that bypasses raise, and setters' answers to them.
import calls { CallError, Seen }
import server/backend { User }
import server/private_rows { Private }
import ../share/bypasses { Bypass, SeenBypass, Verdict }
import ../share/cards { ShownAttempt, Step }
import ../share/colors { Color }
import ../share/sequences { Sequence }
import ./access { Log, Viewer }
import ./departures
import ./findings
import ./route { Route, is_answered_with, verdict_on }
import ./state { State }

// Each of a setter's screens waits for the alerts, so testers mustn't be able to make them large.
// A route's own page has all of its bypasses, and all of their attempts.
const max_listed = 50

// `id` is from `Route.alert_id`, which says what makes an alert the same one. `sequence` and
// `steps` are those of the `first` attempt.
pub data Alert {
  key id: Text,
  competition_id: Text,
  competition_name: Text,
  route_id: Text,
  route_name: Text,
  color: Color,
  bypass: SeenBypass,
  sequence: Sequence,
  steps: List<Step>,
  first: ShownAttempt,
  attempt_count: Int,
}

// `ids` has every open alert's, even those that are too old to be among the `newest`. A withdrawal
// can bring one of those to any place in the list, and a page has to know that it isn't new.
pub data Alerts { ids: List<Text>, newest: List<Alert> }

// The unanswered bypasses, newest first, in every competition that the user sets for or in one.
export query alerts(user: User, db: State, competition_id: Text?) -> Alerts {
  // Nobody is alerted about a route unless they're one of its competition's setters now.
  claim if succeeds {
    every alert in result.newest { is_for(alert, db, user) }
  }

  claim if succeeds { result.newest.size <= 50 }

  var ids = List<Text>(), found = List<Alert>()
  for viewer in access.setter_viewers(db, user) {
    invariant found.size <= 50 and every alert in found { is_for(alert, db, user) }

    if competition_id is some(only) and viewer.competition_id != only { continue }
    for route_id in access.route_ids(db, viewer) {
      on_route = alerts_on(db, viewer, route_id)
      ids.extend(on_route.ids)
      found = newest_of(found + on_route.newest)
    }
  }

  Alerts { ids, newest: found }
}

fn newest_of(alerts: [Alert]) -> List<Alert> {
  claim result.size <= 50 and every alert in result { alerts.has(alert) }

  var newest = alerts.sorted_by(alert => alert.first.id[..]).reversed()
  newest.truncate(max_listed)
  newest
}

fn alerts_on(db: State, viewer: Viewer, route_id: Str) -> Alerts {
  claim if succeeds {
    every alert in result.newest {
      alert.competition_id == viewer.competition_id and is_about_its_route(alert, db)
    }
  }

  log = access.setters_log(db, viewer, route_id)
  unanswered = log.route.alerts(log.attempts.values()).into_list()
  latest = unanswered[max(unanswered.size - max_listed, 0)..]
  prove every (bypass, methods) in latest {
    log.route.plan.bypass_of(methods[0]) == bypass and verdict_on(log.route, bypass) is none
  }

  Alerts {
    ids: unanswered.map(((bypass, _)) => log.route.alert_id(route_id, bypass)),
    newest: latest
      .map(((bypass, methods)) => alert_for(db, viewer, route_id, log, bypass, methods))
      .reversed(),
  }
}

fn alert_for(
  db: State,
  viewer: Viewer,
  route_id: Str,
  log: Log,
  bypass: Bypass,
  methods: [Sequence],
) -> Alert {
  claim if succeeds {
    (result.competition_id, result.route_id) == (viewer.competition_id, route_id)
      and result.sequence == methods[0]
      and result.bypass == findings.as_seen(log.route, bypass, none)
      and result.steps == departures.compare(log.route.plan, result.sequence)
  }

  route = log.route
  counted = log.attempts.filter((_, it) => methods.has(it.sequence) and route.counts(it))
  Alert {
    id: route.alert_id(route_id, bypass),
    competition_id: viewer.competition_id,
    competition_name: access.competition(db, viewer).name,
    route_id,
    route_name: route.name,
    color: route.color,
    bypass: findings.as_seen(route, bypass, none),
    sequence: methods[0],
    steps: departures.compare(route.plan, methods[0]),
    first: findings.shown_attempt(db, viewer, counted.key_at(0), counted.value_at(0)),
    attempt_count: counted.size,
  }
}

// That's one for each attempt in a full log. An answer is saved with each of its bypass's methods,
// and is kept when their attempts have gone.
const max_answers = 1_000

// Ends a bypass's alert for every setter, or changes what was decided about it.
export mutation answer(
  user: User,
  edit db: State,
  route_id: Text,
  seen: Seen<SeenBypass>,
  verdict: Verdict,
) {
  // It saves this verdict for the bypass that the setter saw, and changes no other's answers.
  spec saw = seen.value.bypass()
  claim if succeeds {
    (old db).saved_route(route_id) is some(was)
      and db.saved_route(route_id) is some(now)
      and is_answered_with(was, now, saw, verdict, user.id)
      and seen.value.since == was.wall.settled_since(saw.crossing)
      and now.answers.size <= max(was.answers.size, 1_000)
      and db.routes.differs_only_at((old db).routes, route_id)
  }

  viewer = access.route_viewer(db, user, route_id)
  route = access.route_to_change(db, viewer, route_id)
  bypass = seen.value.bypass()
  log = access.setters_log(db, viewer, route_id)
  listed = route.listed(log.attempts.values())
  methods = listed.get(bypass) else fail not_listed(bypass, listed)
  seen.check_unchanged(
    findings.as_seen(route, bypass, route.standing_answers().get(bypass)?.verdict)
  )
  answered = route.with_answer(bypass, methods, verdict, user.id)
  if answered.answers.size > max(route.answers.size, max_answers) {
    limit = max_answers.with_commas()
    fail calls.invalid(
      "This route has had {limit} shortcuts answered. Set it again as a new route."
    )
  }

  db.routes.put(route_id, Private(viewer.competition_id, answered))
}

// A climb on its holds may still be a shortcut, which an edit has put in another bypass.
fn not_listed(gone: Bypass, listed: Map<Bypass, List<Sequence>>) -> CallError {
  if listed.any((_, methods) => methods.any(it => gone.crossing.all(hold => it.has(hold)))) {
    return calls.invalid("That shortcut has just changed. Check it, and answer again.")
      .with_code("changed_elsewhere")
  }

  calls.invalid(
    "That's no longer a shortcut. The route has changed, or its attempts were withdrawn."
  )
}

spec fn is_for(alert: Alert, db: State, user: User) -> Bool {
  db.role_in(alert.competition_id, user.id) is some(:setter | :head_setter)
    and is_about_its_route(alert, db)
}

// It shows a bypass that has no answer that stands, on one of its competition's routes. What it
// says comes from that route's plan.
spec fn is_about_its_route(alert: Alert, db: State) -> Bool {
  db.routes.row(alert.route_id)?.owner == alert.competition_id
    and db.saved_route(alert.route_id) is some(route)
    and route.plan.bypass_of(alert.sequence) is some(bypass)
    and verdict_on(route, bypass) is none
    and alert.bypass == findings.as_seen(route, bypass, none)
    and alert.steps == departures.compare(route.plan, alert.sequence)
}
