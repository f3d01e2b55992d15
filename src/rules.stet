// The tests behind `State.rules`. Each compares the State before and after one change, which
// `user_id` made, and looks only at the rows that differ.
import server/private_rows { Private }
import ../share/bypasses { Bypass }
import ./route { Answer, Route }
import ./state { State }

// ## Competitions and their crews

pub fn heads_change_competitions(before: State, after: State, user_id: Str) -> Bool {
  after.competitions.all_changes(before.competitions, (id, previous, _) => {
    previous is none or before.role_in(id, user_id) == :head_setter
  })
}

// By themselves, someone can only ask to join, leave, or start a new competition.
pub fn heads_give_roles(before: State, after: State, user_id: Str) -> Bool {
  after.crew.all_changes(before.crew, ((id, person_id), _, member) => {
    needs_nobody = member is none or member?.role == :waiting or not before.competitions.has(id)
    before.role_in(id, user_id) == :head_setter or (person_id == user_id and needs_nobody)
  })
}

// Whoever starts a competition, or removes one of its head setters, is its head setter afterward.
pub fn a_head_remains(before: State, after: State, user_id: Str) -> Bool {
  starts_with_one = after.competitions.all_changes(before.competitions, (id, previous, _) => {
    previous is not none or after.role_in(id, user_id) == :head_setter
  })

  keeps_one = after.crew.all_changes(before.crew, ((id, _), previous, _) => {
    previous?.role != :head_setter
      or not after.competitions.has(id)
      or after.role_in(id, user_id) == :head_setter
  })

  starts_with_one and keeps_one
}

// ## Routes

pub fn setters_change_routes(before: State, after: State, user_id: Str) -> Bool {
  after.routes.all_changes(before.routes, (_, previous, next) => {
    if previous is some(was) and not is_setter(before, was.owner, user_id) { return false }
    if next is some(now) { is_setter(before, now.owner, user_id) } else { true }
  })
}

fn is_setter(db: State, competition_id: Str, user_id: Str) -> Bool {
  db.role_in(competition_id, user_id) is some(:setter | :head_setter)
}

pub fn routes_stay_their_setters(before: State, after: State, user_id: Str) -> Bool {
  after.routes.all_changes(before.routes, (_, previous, next) => match (previous, next) {
    (none, some(now)) => inside(now).setter_id == user_id
    (some(was), some(now)) => inside(now).setter_id == inside(was).setter_id
    (some(was), none) =>
      inside(was).setter_id == user_id or before.role_in(was.owner, user_id) == :head_setter
    (none, none) => true
  })
}

pub fn attempts_go_with_their_route(before: State, after: State) -> Bool {
  after.routes.all_changes(before.routes, (id, _, next) => {
    next is not none or after.attempts.count_under(id) == 0
  })
}

pub fn walls_keep_their_record(before: State, after: State) -> Bool {
  after.routes.all_changes(before.routes, (_, previous, next) => {
    (some(was), some(now)) = (previous, next) else return true
    now.owner == was.owner and inside(now).wall.continues(inside(was).wall)
  })
}

// Nothing is removed from these two lists, and everyone's saves wait while the rules read them.
pub fn routes_stay_small(before: State, after: State) -> Bool {
  after.routes.all_changes(before.routes, (_, previous, next) => {
    (some(was), some(now)) = (previous, next) else return true
    inside(now).wall.changes.size <= max(inside(was).wall.changes.size, 500)
      and inside(now).answers.size <= max(inside(was).answers.size, 1_000)
  })
}

// If an answer were lost, its bypass would raise a second alert.
pub fn answers_are_kept(before: State, after: State) -> Bool {
  after.routes.all_changes(before.routes, (_, previous, next) => {
    (some(was), some(now)) = (previous, next) else return true
    keeps_or_replaces_answers(inside(was), inside(now))
  })
}

fn keeps_or_replaces_answers(was: Route, now: Route) -> Bool {
  now.answers == was.answers or was.answers.all(answer => {
    now.answers.has(answer)
      or now.answers.any(it => it.sequence == answer.sequence and it.version == was.wall.version())
  })
}

// If the answers change, nothing else about the route does.
pub fn edits_leave_answers_alone(before: State, after: State) -> Bool {
  after.routes.all_changes(before.routes, (_, previous, next) => {
    (some(was), some(now)) = (previous, next) else return true
    answers = inside(now).answers
    answers == inside(was).answers or inside(now) == Route { ..inside(was), answers }
  })
}

pub fn setters_give_own_answers(before: State, after: State, user_id: Str) -> Bool {
  after.routes.all_changes(before.routes, (_, previous, next) => {
    now = next else return true
    was = previous else return inside(now).answers.is_empty()
    has_one_new_answer_at_most(inside(was), inside(now), user_id)
  })
}

fn has_one_new_answer_at_most(was: Route, now: Route, user_id: Str) -> Bool {
  given = new_answers(was, now)
  given.all(it => it.setter_id == user_id and is_alike(it, given[0]))
}

fn is_alike(one: Answer, other: Answer) -> Bool {
  one.crossing == other.crossing and one.skipped == other.skipped and one.verdict == other.verdict
}

fn new_answers(was: Route, now: Route) -> List<Answer> {
  if now.answers == was.answers { [] } else { now.answers.filter(it => not was.answers.has(it)) }
}

// An allowance can't be saved for a hold that its bypass doesn't skip yet, or for a wall that's
// still to come.
pub fn answers_are_for_their_bypass(before: State, after: State) -> Bool {
  after.routes.all_changes(before.routes, (_, previous, next) => {
    (some(was), some(now)) = (previous, next) else return true
    new_answers(inside(was), inside(now)).all(answer => is_as_it_stands(inside(was), answer))
  })
}

fn is_as_it_stands(route: Route, answer: Answer) -> Bool {
  Answer { sequence, version, crossing, skipped, .. } = answer
  route.plan.bypass_of(sequence) == Bypass { crossing, skipped } and version == route.wall.version()
}

// ## Attempts

pub fn crew_post_own_attempts(before: State, after: State, user_id: Str) -> Bool {
  after.attempts.all_changes(before.attempts, ((route_id, _), _, next) => {
    posted = next else return true
    route = before.routes.get(route_id) else return false
    posted.owner == route.owner
      and before.role_in(route.owner, user_id) is some(:tester | :setter | :head_setter)
      and inside(posted).tester_id == user_id
      and inside(posted).version <= inside(route).wall.version()
  })
}

// An attempt also goes when its route is deleted.
pub fn attempts_stay_as_posted(before: State, after: State, user_id: Str) -> Bool {
  after.attempts.all_changes(before.attempts, ((route_id, _), previous, next) => {
    posted = previous else return true
    next is none and (inside(posted).tester_id == user_id or not after.routes.has(route_id))
  })
}

// The rules judge every competition's rows, and show them to nobody.
fn inside<T>(stored: Private<T>) -> read T {
  from stored

  stored.read(private_rows.read_as(stored.owner)) else panic("an owner can read its own row")
}
