// What setters do to routes.
import calls { Edit, Seen }
import server/backend { Tx, User }
import server/private_rows { Private }
import ../share/colors { Color }
import ../share/sequences { HoldNumber, max_holds }
import ../share/spots { Spot }
import ./access
import ./plan { Plan }
import ./route { Grade, Route, RouteName }
import ./state { State }
import ./wall { Wall }

// A route's form. `sequence` is as it was typed.
pub data RouteDetails {
  name: RouteName,
  grade: Grade,
  color: Color = :blue,
  sequence: Text,
  required: List<HoldNumber> = [],
}

// Hold 1 is at the first of `spots`.
pub data NewRoute { spots: List<Spot>, details: RouteDetails }

// What a setter would lose by deleting a route, as they saw it.
pub data SeenRoute { id: Text, name: Text, attempt_count: Int }

pub data EditableRoute { details: RouteDetails, summary: SeenRoute, may_delete: Bool }

fn RouteDetails.new(route: Route) -> RouteDetails {
  Route { name, grade, color, plan, .. } = route
  RouteDetails {
    name,
    grade,
    color,
    sequence: sequences.write(plan.sequence),
    required: plan.required,
  }
}

fn SeenRoute.new(db: State, id: Str, route: Route) -> SeenRoute {
  SeenRoute { id, name: route.name, attempt_count: db.attempts.count_under(id) }
}

export query editable(user: User, db: State, id: Text) -> EditableRoute {
  claim if succeeds {
    db.routes.row(id) is some(stored)
      and db.role_in(stored.owner, user.id) is some(:setter | :head_setter)
  }

  viewer = access.route_viewer(db, user, id)
  route = access.route_to_change(db, viewer, id)
  EditableRoute {
    details: RouteDetails(route),
    summary: SeenRoute(db, id, route),
    may_delete: viewer.may_delete(route),
  }
}

// Returns the route's id.
export mutation add(
  user: User,
  edit db: State,
  edit tx: Tx,
  competition_id: Text,
  new: NewRoute,
) -> Text {
  access.viewer(db, user, competition_id).permit(:set_routes)
  NewRoute { spots, details } = new
  if spots.size > max_holds {
    fail calls.invalid("A route can have up to {max_holds} holds.")
  }

  wall = Wall { first_spots: spots }
  RouteDetails { name, grade, color, .. } = details
  route = Route { name, grade, color, setter_id: user.id, wall, plan: plan_on(wall, details) }
  id = tx.new_id()
  db.routes.insert(id, Private(competition_id, route))
  id
}

// No hold changes, so every attempt still counts, and is judged by the new plan.
export mutation update(
  user: User,
  edit db: State,
  id: Text,
  change: Edit<RouteDetails>,
) -> RouteDetails {
  // Every saved answer stays as it was, whether or not it applies under the new plan.
  claim if succeeds {
    (old db).saved_route(id) is some(was)
      and db.saved_route(id) is some(now)
      and (now.answers, now.wall, now.setter_id) == (was.answers, was.wall, was.setter_id)
      and db.routes.differs_only_at((old db).routes, id)
  }

  // It saves the plan that it tells the form it has saved.
  claim if succeeds {
    db.saved_route(id) is some(now) and result == RouteDetails(now)
  }

  viewer = access.route_viewer(db, user, id)
  saved = access.route_to_change(db, viewer, id)
  details = change.over(RouteDetails(saved))
  RouteDetails { name, grade, color, .. } = details
  log = access.setters_log(db, viewer, id)
  replanned = saved.with_plan(plan_on(saved.wall, details), log.attempts.values())
  route = Route { ..replanned, name, grade, color }
  db.routes.put(id, Private(viewer.competition_id, route))
  RouteDetails(route)
}

export mutation delete(user: User, edit db: State, seen: Seen<SeenRoute>) {
  id = seen.value.id
  route = access.route_to_delete(db, access.route_viewer(db, user, id), id)
  seen.check_unchanged(SeenRoute(db, id, route))
  db.remove_routes([id])
}

fn plan_on(wall: Wall, details: RouteDetails) -> Plan {
  // The plan has the holds that were typed, and its hard section those that were marked.
  claim if succeeds {
    result.sequence == sequences.holds_in(details.sequence)
      and every hold: HoldNumber { result.required.has(hold) == details.required.has(hold) }
  }

  // It uses only holds that are on the wall.
  claim if succeeds {
    every hold in result.sequence { wall.spot(hold) is not none }
  }

  sequence = sequences.parse(details.sequence) catch unreadable {
    fail calls.invalid(unreadable.message, field: "sequence")
  }

  if wall.first_missing(wall.version(), sequence) is some(hold) {
    fail calls.invalid("Hold {hold} isn't on the wall.", field: "sequence")
  }

  required = Set.of(details.required).keys().sorted()
  if required.is_empty() {
    fail calls.invalid("Mark at least one hold as part of the hard section.", field: "required")
  }

  if required.first_where(hold => not sequence.has(hold)) is some(stray) {
    message = "Hold {stray} is in the hard section, but not in the sequence."
    fail calls.invalid(message, field: "required")
  }

  Plan { sequence, required }
}
