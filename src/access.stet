// Who may see and do what. Queries and mutations get their rows from these functions, and don't
// test the user themselves.
import calls
import server/backend { User }
import server/private_rows { Private }
import ../share/colors { Color }
import ../share/sequences { HoldNumber }
import ./route { Attempt, Route }
import ./state { Competition, CrewMember, CrewRole, State }
import ./wall { Wall }

// Someone who has been let into a competition's crew. Only `viewer` makes one, so an export can't
// skip that check, or ask as someone else.
pub check Viewer { pub readonly competition_id: Text, pub readonly id: Text, role: CrewRole }

const no_competition = "There's no such competition, or you aren't on its crew."

pub fn viewer(db: State, user: User, competition_id: Str) -> Viewer {
  claim succeeds == (db.role_in(competition_id, user.id) is some(saved) and saved != :waiting)
  claim if succeeds {
    result.competition_id == competition_id
      and result.id == user.id
      and db.role_in(competition_id, user.id) == result.role
  }

  role = db.role_in(competition_id, user.id) else fail calls.not_found(no_competition)
  if role == :waiting { fail calls.forbidden("A head setter hasn't let you in yet.") }
  Viewer { competition_id, id: user.id, role }
}

// This is the user, with the role that they have now.
pub spec fn is_current(viewer: Viewer, db: State, user: User) -> Bool {
  viewer.id == user.id and db.role_in(viewer.competition_id, user.id) == viewer.role
}

pub table Action | refusal: Str {
  set_routes     | "Only a setter can do that."
  manage         | "Only a head setter can do that."
  leave          | "A head setter can't leave. Ask another to change your role first."
}

table may(role: CrewRole, action: Action) -> Bool {
  :setter or :head_setter | :set_routes => true
  :head_setter            | :manage     => true
  :tester or :setter      | :leave      => true
  _                       | _           => false
}

pub fn Viewer.may(self, action: Action) -> Bool { may(@role, action) }

pub fn Viewer.permit(self, action: Action) {
  if not @may(action) { fail calls.forbidden(action.refusal) }
}

// ## Competitions

// The competitions that the user is on the crew of, or is waiting to join, by id.
pub fn competitions_of(db: State, user: User) -> List<(Text, Competition, CrewRole)> {
  claim every (id, _, role) in result { db.role_in(id, user.id) == role }

  db.crew
    .all_with_key(it => it.person, user.id)
    .to_list()
    .filter_map((((id, _), member)) => { (id, try db.competitions.get(id), member.role) })
}

pub fn competition(db: State, viewer: Viewer) -> Competition {
  db.competitions.get(viewer.competition_id) else fail calls.not_found(no_competition)
}

// Its id can't be guessed, so whoever has that has been given the crew's link. Returns the user's
// own role too.
pub fn linked_competition(db: State, user: User, id: Str) -> (Competition, CrewRole?) {
  linked = db.competitions.get(id) else fail calls.not_found("That link leads to no competition.")
  (linked, db.role_in(id, user.id))
}

// ## The crew

// The crew, by user id. Only a head setter gets their addresses, and those who are waiting.
pub fn crew(db: State, viewer: Viewer) -> List<(Text, CrewRole, Text?)> {
  is_head = viewer.may(:manage)
  db.crew.all().under(viewer.competition_id).to_list().filter_map((((_, id), member)) => {
    if member.role == :waiting and not is_head { return none }
    (id, member.role, if is_head { some(member.email) } else { none })
  })
}

// Head setters can't change themselves, so one is always left.
pub fn Viewer.may_change(self, person_id: Str) -> Bool { @may(:manage) and person_id != @id }

pub fn member_to_change(db: State, viewer: Viewer, person_id: Str) -> CrewMember {
  viewer.permit(:manage)
  if not viewer.may_change(person_id) { fail calls.forbidden("You can't change your own role.") }
  db.crew.get((viewer.competition_id, person_id))
    else fail calls.not_found("That person has left the crew.")
}

// Someone who is still waiting isn't a Viewer, but may give up.
pub fn permit_leaving(db: State, user: User, competition_id: Str) {
  if db.role_in(competition_id, user.id) != :waiting {
    viewer(db, user, competition_id).permit(:leave)
  }
}

// ## Routes

pub const no_route = "There's no such route. It may have been deleted."

// Returns none if the row belongs to another competition.
fn open<T>(viewer: Viewer, stored: Private<T>) -> read T? {
  from stored
  claim if result is not none { stored.owner == viewer.competition_id }

  stored.read(private_rows.read_as(viewer.competition_id))
}

// One for each competition in which the user is a setter.
pub fn setter_viewers(db: State, user: User) -> List<Viewer> {
  claim if succeeds {
    every setter in result {
      db.role_in(setter.competition_id, user.id) is some(:setter | :head_setter)
    }
  }

  setting = competitions_of(db, user).filter(((_, _, role)) => may(role, :set_routes))
  setting.map(((id, _, _)) => viewer(db, user, id))
}

// Oldest first.
pub fn route_ids(db: State, viewer: Viewer) -> List<Text> {
  db.routes.all_with_key(it => it.competition, viewer.competition_id).keys()
}

// Someone outside the crew gets the same answer as if there were no such route.
pub fn route_viewer(db: State, user: User, route_id: Str) -> Viewer {
  spec owner = db.routes.row(route_id)?.owner
  claim succeeds
    == (owner is some(id) and db.role_in(id, user.id) is some(saved) and saved != :waiting)
  claim if succeeds {
    owner == result.competition_id and is_current(result, db, user)
  }

  claim if fails refusal { identical(refusal, calls.not_found(no_route)) }

  stored = db.routes.get(route_id) else fail calls.not_found(no_route)
  viewer(db, user, stored.owner) catch _ { fail calls.not_found(no_route) }
}

fn saved_route(db: State, viewer: Viewer, id: Str) -> Route {
  stored = db.routes.get(id) else fail calls.not_found(no_route)
  open(viewer, stored) else fail calls.not_found(no_route)
}

pub fn route_to_change(db: State, viewer: Viewer, id: Str) -> Route {
  claim if succeeds { viewer.role is :setter | :head_setter }

  viewer.permit(:set_routes)
  saved_route(db, viewer, id)
}

pub fn Viewer.may_delete(self, route: Route) -> Bool {
  @may(:manage) or (@may(:set_routes) and route.setter_id == @id)
}

pub fn route_to_delete(db: State, viewer: Viewer, id: Str) -> Route {
  route = route_to_change(db, viewer, id)
  if not viewer.may_delete(route) {
    fail calls.forbidden("Only whoever set a route, or a head setter, can delete it.")
  }

  route
}

// The part of a route that all of its crew may see, as they could by standing in front of it.
pub data Outline {
  name: Text,
  grade: Text,
  color: Color,
  setter_id: Text,
  wall: Wall,
  start: HoldNumber,
  top: HoldNumber,
}

pub fn outline(db: State, viewer: Viewer, id: Str) -> Outline {
  Route { name, grade, color, setter_id, wall, plan, .. } = saved_route(db, viewer, id)
  Outline { name, grade, color, setter_id, wall, start: plan.start(), top: plan.top() }
}

// ## Attempts

// A whole route, with all of its attempts by id, oldest first.
pub data Log { route: Route, attempts: Map<Text, Attempt> }

// Returns none for a tester who has no attempt on this route, so that their first isn't led by the
// plan or by anyone else's.
pub fn log(db: State, viewer: Viewer, route_id: Str) -> Log? {
  claim if succeeds and result is some(shown) {
    viewer.role is :setter | :head_setter
      or any _, attempt in shown.attempts { attempt.tester_id == viewer.id }
  }

  // It has the route and its competition's attempts on it, just as they're saved.
  claim if succeeds and result is some(shown) {
    db.saved_route(route_id) == shown.route and every id: Text {
      shown.attempts.get(id) == crews_attempt(db, viewer, route_id, id)
    }
  }

  claim succeeds == (db.routes.row(route_id)?.owner == viewer.competition_id)

  // A setter is never left without it.
  claim if succeeds and viewer.role is :setter | :head_setter { result is not none }

  route = saved_route(db, viewer, route_id)
  var attempts = Map<Text, Attempt>()
  for row in db.attempts.all().under(route_id) {
    invariant every id: Text {
      is_to_come = _rest.rows_left().has((route_id, id))
      attempts.get(id) == if is_to_come { none } else { crews_attempt(db, viewer, route_id, id) }
    }

    stored = row.value()
    if open(viewer, stored) is some(attempt) { attempts[row.key().1] = attempt }
  }

  has_posted = attempts.any((_, attempt) => viewer.has_posted(attempt))
  if has_posted or viewer.may(:set_routes) { Log { route, attempts } } else { none }
}

spec fn crews_attempt(db: State, viewer: Viewer, route_id: Str, id: Str) -> Attempt? {
  is_ours = db.attempts.row((route_id, id))?.owner == viewer.competition_id
  if is_ours { db.saved_attempt(route_id, id) } else { none }
}

// For a viewer who has already been found to be a setter.
pub fn setters_log(db: State, viewer: Viewer, route_id: Str) -> Log {
  log(db, viewer, route_id) else panic("a setter sees every route's log")
}

pub fn Viewer.has_posted(self, attempt: Attempt) -> Bool { attempt.tester_id == @id }

pub fn permit_withdrawing(db: State, viewer: Viewer, route_id: Str, id: Str) {
  gone = "That attempt has already been withdrawn."
  stored = db.attempts.get((route_id, id)) else fail calls.not_found(gone)
  attempt = open(viewer, stored) else fail calls.not_found(gone)
  if not viewer.has_posted(attempt) {
    fail calls.forbidden("Only the tester who posted an attempt can withdraw it.")
  }
}
