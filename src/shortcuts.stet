// The alerts that shortcuts raise, and setters' answers to them.
import calls { Seen }
import server/backend { User }
import server/private_rows { Private }
import ../share/colors { Color }
import ../share/sequences { Sequence }
import ./access { Log, Viewer }
import ./findings { Shortcut, ShownMethod }
import ./route { Answer, Method, Verdict, is_answered_with }
import ./state { State }

// `id` stays the same for as long as the method does, however many attempts it gets.
pub data Alert {
  key id: Text,
  competition_id: Text,
  competition_name: Text,
  route_id: Text,
  route_name: Text,
  color: Color,
  method: ShownMethod,
}

// Each of a setter's screens waits for the alerts, so their size mustn't depend on what testers
// post. A route's own page has all of its shortcuts.
const max_listed = 50

// The unanswered shortcuts in every competition that the user sets for, newest first.
export query alerts(user: User, db: State) -> List<Alert> {
  // Nobody is alerted about a route unless they're one of its competition's setters now.
  claim if succeeds {
    every alert in result { is_for(alert, db, user) }
  }

  claim if succeeds { result.size <= 50 }

  var found = List<Alert>()
  for viewer in access.setter_viewers(db, user) {
    invariant every alert in found { is_for(alert, db, user) }

    for route_id in access.route_ids(db, viewer) { found.append(alerts_on(db, viewer, route_id)) }
  }

  found.sorted_by(alert => alert.method.attempts[0].id[..]).reversed()
}

fn alerts_on(db: State, viewer: Viewer, route_id: Str) -> List<Alert> {
  claim if succeeds {
    every alert in result {
      alert.competition_id == viewer.competition_id and is_about_its_route(alert, db)
    }
  }

  log = access.log(db, viewer, route_id) else return []
  log.route.alerts(log.attempts.values()).map(it => alert_for(db, viewer, route_id, log, it))
}

fn alert_for(db: State, viewer: Viewer, route_id: Str, log: Log, sequence: Sequence) -> Alert {
  claim if succeeds {
    (result.competition_id, result.route_id) == (viewer.competition_id, route_id)
      and findings.is_judged_by(result.method, log.route)
      and if log.route.is_shortcut(sequence)
          and log.route.answer_to(log.route.method_of(sequence)) is none {
            result.method.shortcut is some(shortcut) and shortcut.verdict is none
          }
  }

  Alert {
    id: "{route_id} {log.route.method_of(sequence).since}: {sequences.write(sequence)}",
    competition_id: viewer.competition_id,
    competition_name: access.competition(db, viewer).name,
    route_id,
    route_name: log.route.name,
    color: log.route.color,
    method: findings.shown_method(db, viewer, log, sequence),
  }
}

// Ends a shortcut's alert for every setter, or changes what was decided about it.
export mutation answer(
  user: User,
  edit db: State,
  route_id: Text,
  seen: Seen<Shortcut>,
  verdict: Verdict,
) {
  // It saves this verdict for the shortcut that the setter saw, and changes no other answer.
  spec method = Method { sequence: seen.value.sequence, since: seen.value.since }
  claim if succeeds {
    (old db).saved_route(route_id) is some(was)
      and db.saved_route(route_id) is some(now)
      and is_answered_with(was, now, Answer { method, verdict, setter_id: user.id })
      and db.routes.differs_only_at((old db).routes, route_id)
  }

  viewer = access.route_viewer(db, user, route_id)
  route = access.route_to_change(db, viewer, route_id)
  sequence = seen.value.sequence
  attempts = access.log(db, viewer, route_id)?.attempts.values() else []
  if not route.listed(attempts).has(sequence) or not route.is_shortcut(sequence) {
    fail calls.invalid(
      "That's no longer a shortcut. The route has changed, or its attempts were withdrawn."
    )
  }

  seen.check_unchanged(Shortcut(route, sequence))
  decided = Answer { method: route.method_of(sequence), verdict, setter_id: user.id }
  db.routes.put(route_id, Private(viewer.competition_id, route.with_answer(decided)))
}

spec fn is_for(alert: Alert, db: State, user: User) -> Bool {
  db.role_in(alert.competition_id, user.id) is some(:setter | :head_setter)
    and is_about_its_route(alert, db)
}

// It shows a shortcut that nobody has answered, on one of its competition's routes.
spec fn is_about_its_route(alert: Alert, db: State) -> Bool {
  db.routes.row(alert.route_id)?.owner == alert.competition_id
    and db.saved_route(alert.route_id) is some(route)
    and findings.is_judged_by(alert.method, route)
    and alert.method.shortcut is some(shortcut)
    and shortcut.verdict is none
}
