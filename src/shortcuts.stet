// The alerts that shortcuts raise, and setters' answers to them.
import calls { Seen }
import server/backend { User }
import server/private_rows { Private }
import ../share/colors { Color }
import ../share/sequences { HoldNumber, Sequence }
import ./access { Log, Viewer }
import ./departures { Step }
import ./findings { Shortcut, ShownAttempt }
import ./plan { Bypass }
import ./route { Answer, Method, Route, Verdict, is_answered_with }
import ./state { State }

// Each of a setter's screens waits for the alerts, so testers mustn't be able to make them large.
// A route's own page has all of its shortcuts, and all of their attempts.
const max_listed = 50

// `id` stays the same whichever methods and attempts the bypass gets or loses. It changes when the
// alert is a new one, so that a setter who was told of the bypass before is told again. `steps` are
// those of the `first` attempt.
pub data Alert {
  key id: Text,
  competition_id: Text,
  competition_name: Text,
  route_id: Text,
  route_name: Text,
  color: Color,
  crossing: List<HoldNumber>,
  shortcut: Shortcut,
  steps: List<Step>,
  first: ShownAttempt,
  attempt_count: Int,
}

// `count` includes those that are too old to be among the `newest`.
pub data Alerts { count: Int, newest: List<Alert> }

// The unanswered bypasses, newest first, in every competition that the user sets for or in one.
export query alerts(user: User, db: State, competition_id: Text?) -> Alerts {
  // Nobody is alerted about a route unless they're one of its competition's setters now.
  claim if succeeds {
    every alert in result.newest { is_for(alert, db, user) }
  }

  claim if succeeds { result.newest.size <= 50 }

  var count = 0, found = List<Alert>()
  for viewer in access.setter_viewers(db, user) {
    invariant found.size <= 50 and every alert in found { is_for(alert, db, user) }

    if competition_id is some(only) and viewer.competition_id != only { continue }
    for route_id in access.route_ids(db, viewer) {
      on_route = alerts_on(db, viewer, route_id)
      count += on_route.count
      found = newest_of(found + on_route.newest)
    }
  }

  Alerts { count, newest: found }
}

fn newest_of(alerts: [Alert]) -> List<Alert> {
  claim result.size <= 50 and every alert in result { alerts.has(alert) }

  var newest = alerts.sorted_by(alert => alert.first.id[..]).reversed()
  newest.truncate(max_listed)
  newest
}

fn alerts_on(db: State, viewer: Viewer, route_id: Str) -> Alerts {
  claim if succeeds {
    every alert in result.newest {
      alert.competition_id == viewer.competition_id and is_about_its_route(alert, db)
    }
  }

  log = access.log(db, viewer, route_id) else panic("a setter sees every route's log")
  unanswered = log.route.alerts(log.attempts.values()).into_list()
  latest = unanswered[max(unanswered.size - max_listed, 0)..]
  Alerts {
    count: unanswered.size,
    newest: latest
      .map(((bypass, methods)) => alert_for(db, viewer, route_id, log, bypass, methods))
      .reversed(),
  }
}

fn alert_for(
  db: State,
  viewer: Viewer,
  route_id: Str,
  log: Log,
  bypass: Bypass,
  methods: [Sequence],
) -> Alert {
  claim if succeeds {
    (result.competition_id, result.route_id) == (viewer.competition_id, route_id)
      and result.shortcut.sequence == methods[0]
      and shows_shortcut(result, log.route)
  }

  route = log.route
  earliest = findings.shown_method(db, viewer, log, methods[0])
  (name, since) = (bypass.name(), route.wall.settled_since(bypass.crossing))
  Alert {
    id: "{route_id} {since}: {name} #{route.renewals.get(name) else 0}",
    competition_id: viewer.competition_id,
    competition_name: access.competition(db, viewer).name,
    route_id,
    route_name: route.name,
    color: route.color,
    crossing: bypass.crossing,
    shortcut: Shortcut(route, methods[0]),
    steps: earliest.steps,
    first: earliest.attempts[0],
    attempt_count: log.attempts.count((_, it) => methods.has(it.sequence) and route.counts(it)),
  }
}

// That's one for each attempt in a full log. An answer is kept when its attempts have gone.
const max_answers = 1_000

// Ends a shortcut's alert for every setter, or changes what was decided about it.
export mutation answer(
  user: User,
  edit db: State,
  route_id: Text,
  seen: Seen<Shortcut>,
  verdict: Verdict,
) {
  // It saves this verdict for the shortcut and the skipped holds that the setter saw, and changes
  // no other answer.
  spec method = Method { sequence: seen.value.sequence, since: seen.value.since }
  spec given = Answer { method, skipped: seen.value.skipped, verdict, setter_id: user.id }
  claim if succeeds {
    (old db).saved_route(route_id) is some(was)
      and db.saved_route(route_id) is some(now)
      and is_answered_with(was, now, given)
      and given.skipped == was.plan.skipped(method.sequence)
      and now.answers.size <= max(was.answers.size, 1_000)
      and db.routes.differs_only_at((old db).routes, route_id)
  }

  viewer = access.route_viewer(db, user, route_id)
  route = access.route_to_change(db, viewer, route_id)
  sequence = seen.value.sequence
  log = access.log(db, viewer, route_id) else panic("a setter sees every route's log")
  if not route.listed(log.attempts.values()).has(sequence) or not route.is_shortcut(sequence) {
    fail calls.invalid(
      "That's no longer a shortcut. The route has changed, or its attempts were withdrawn."
    )
  }

  seen.check_unchanged(Shortcut(route, sequence))
  skipped = route.plan.skipped(sequence)
  decided = Answer { method: route.method_of(sequence), skipped, verdict, setter_id: user.id }
  answered = route.with_answer(decided)
  if answered.answers.size > max(route.answers.size, max_answers) {
    limit = max_answers.with_commas()
    fail calls.invalid(
      "This route has had {limit} shortcuts answered. Set it again as a new route."
    )
  }

  db.routes.put(route_id, Private(viewer.competition_id, answered))
}

spec fn is_for(alert: Alert, db: State, user: User) -> Bool {
  db.role_in(alert.competition_id, user.id) is some(:setter | :head_setter)
    and is_about_its_route(alert, db)
}

// It shows a shortcut that has no answer that stands, on one of its competition's routes.
spec fn is_about_its_route(alert: Alert, db: State) -> Bool {
  db.routes.row(alert.route_id)?.owner == alert.competition_id
    and db.saved_route(alert.route_id) is some(route)
    and route.is_shortcut(alert.shortcut.sequence)
    and route.standing_answer(alert.shortcut.sequence) is none
    and shows_shortcut(alert, route)
}

// What the alert says comes from this route's plan and answers.
spec fn shows_shortcut(alert: Alert, route: Route) -> Bool {
  Shortcut { sequence, since, skipped, verdict } = alert.shortcut
  Method { sequence, since } == route.method_of(sequence)
    and skipped == route.plan.skipped(sequence)
    and verdict == route.standing_answer(sequence)?.verdict
    and alert.steps == departures.compare(route.plan, sequence)
}
