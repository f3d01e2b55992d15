// A competition's routes, and how far the testing of each has got.
import fields
import server/backend { User }
import ../share/bypasses { Bypass }
import ../share/colors { Color }
import ./access { Log, Viewer }
import ./account
import ./route { is_allowed, verdict_on }
import ./state { State }

// A setter gets the first five, about everyone's attempts. A tester gets the rest, about their own.
// Those that most need attention come first.
pub table Status | label: Str {
  new_shortcut   | "New shortcut"
  to_fix         | "Shortcut to fix"
  untested       | "Needs testing"
  not_topped     | "No top yet"
  clear          | "Topped, nothing to fix"
  try_again      | "Changed, try it again"
  not_tried      | "Not tried yet"
  tried          | "Tried"
}

// `attempts` and `methods` are those that count. For a tester, they're just their own.
pub data RouteRow {
  id: Text,
  name: Text,
  grade: Text,
  color: Color,
  setter: Text,
  attempts: Int,
  methods: Int,
  status: Status,
}

pub RouteRow is fields.Fields

export query routes(user: User, db: State, competition_id: Text) -> List<RouteRow> {
  // Only its crew get a competition's routes, and they get no other competition's.
  claim if succeeds {
    db.role_in(competition_id, user.id) is some(:tester | :setter | :head_setter)
      and every listed in result { db.routes.row(listed.id)?.owner == competition_id }
  }

  viewer = access.viewer(db, user, competition_id)
  access.route_ids(db, viewer).map(id => row(db, viewer, id))
}

data Progress { attempts: Int, methods: Int, status: Status }

fn row(db: State, viewer: Viewer, id: Str) -> RouteRow {
  access.Outline { name, grade, color, setter_id, .. } = access.outline(db, viewer, id)
  Progress { attempts, methods, status } = match access.log(db, viewer, id) {
    none => Progress { attempts: 0, methods: 0, status: :not_tried }
    some(log) => if viewer.may(:set_routes) {
      crew_progress(log)
    } else {
      own_progress(viewer, log)
    }
  }

  RouteRow {
    id,
    name,
    grade,
    color,
    setter: account.name_of(db, setter_id),
    attempts,
    methods,
    status,
  }
}

fn crew_progress(log: Log) -> Progress {
  // A route is never called clear while a climb that counts takes a bypass that nobody allowed.
  claim if result.status == :clear {
    every _, attempt in log.attempts {
      if log.route.counts(attempt) and log.route.plan.bypass_of(attempt.sequence) is some(bypass) {
        is_allowed(log.route, bypass)
      }
    }
  }

  (route, attempts) = (log.route, log.attempts.values())
  methods = route.sequences(attempts)
  (alerts, to_fix) = (route.alerts(attempts), route.to_fix())
  prove every bypass: Bypass {
    if to_fix.is_empty() and verdict_on(route, bypass) is not none { is_allowed(route, bypass) }
  }

  Progress {
    attempts: attempts.count(attempt => route.counts(attempt)),
    methods: methods.size,
    status: route_status(
      has_alert: not alerts.is_empty(),
      needs_fix: not to_fix.is_empty(),
      is_tried: not methods.is_empty(),
      is_topped: methods.any(sequence => route.plan.is_topped_by(sequence)),
    ),
  }
}

table route_status(has_alert: Bool, needs_fix: Bool, is_tried: Bool, is_topped: Bool) -> Status {
  true | _    | _     | _     => :new_shortcut
  _    | true | _     | _     => :to_fix
  _    | _    | false | _     => :untested
  _    | _    | _     | false => :not_topped
  _    | _    | _     | _     => :clear
}

fn own_progress(viewer: Viewer, log: Log) -> Progress {
  counted = log.attempts.values().filter(it => viewer.has_posted(it) and log.route.counts(it))
  Progress {
    attempts: counted.size,
    methods: log.route.sequences(counted).size,
    status: if counted.is_empty() { :try_again } else { :tried },
  }
}
