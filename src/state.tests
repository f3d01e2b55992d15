// These tests break each rule in `State.rules` on purpose. The mutations never do, so nothing else
// would notice if a rule were weakened or removed.
import ../share/bypasses { Verdict }
import ./plan { Plan }
import ./route { Answer, climbed, sample_route, with_allowed, with_moved, with_verdict }

// At the Open, Ann is the head setter, Bo and Flo set, Cy tests and Di is waiting. Ed is a
// stranger.
fn sample_state() -> State {
  var sample = State {}
  sample.competitions.insert("open", Competition { name: "Open", date: none })
  set_role(edit sample, "ann", :head_setter)
  set_role(edit sample, "bo", :setter)
  set_role(edit sample, "flo", :setter)
  set_role(edit sample, "cy", :tester)
  set_role(edit sample, "di", :waiting)
  put_route(edit sample, saved_route())
  put_route(edit sample, Route { ..sample_route(), setter_id: "cy" }, "arete")  // Cy used to set.
  put_attempt(edit sample, "first", climbed([1, 9, 8], tester_id: "cy"))
  sample
}

fn put_attempt(edit db: State, id: Str, take attempt: Attempt, route_id: Str = "slab") {
  db.attempts.put((route_id, id), Private("open", attempt))
}

// Hold 9 has been moved, and one shortcut has been allowed.
fn saved_route() -> Route { with_allowed(with_moved(sample_route(), 9), [1, 8]) }

fn put_route(edit db: State, take route: Route, id: Str = "slab") {
  db.routes.put(id, Private("open", route))
}

fn set_role(edit db: State, user_id: Str, role: CrewRole, competition_id: Str = "open") {
  db.crew.put((competition_id, user_id), CrewMember { role, email: "{user_id}@example.com" })
}

// Returns whether the rules let `user_id` make this edit to the sample.
fn is_allowed(user_id: Str, role: Int = 0, make_edit: fn(edit State)) -> Bool {
  before = sample_state()
  var after = copy before, tx = saved_state.fake_tx(user_id, Moment.epoch(), role)
  make_edit(edit after)
  saved_state.run_rules(before, after, edit tx)
  tx.broken_rule is none
}

test "only staff can set someone else's name" {
  expect is_allowed("ann", db => db.names.put("ann", "Ann"))
  expect not is_allowed("bo", db => db.names.put("ann", "Ann"))
  expect is_allowed("bo", Role.staff.rank(), db => db.names.put("ann", "Ann"))
}

test "only a head setter edits or deletes a competition" {
  renamed = Competition { name: "Final", date: none }
  expect is_allowed("ann", db => db.competitions.put("open", renamed))
  expect not is_allowed(each("bo", "ed"), db => db.competitions.put("open", renamed))
  expect not is_allowed("bo", db => db.competitions.remove("open"))
}

test "only a head setter lets someone in or changes a role" {
  expect is_allowed("ann", db => set_role(edit db, "di", :tester))
  expect is_allowed("ed", db => set_role(edit db, "ed", :waiting))
  expect is_allowed("cy", db => db.crew.remove(("open", "cy")))
  expect not is_allowed(each("bo", "di"), db => set_role(edit db, "di", :tester))
  expect not is_allowed("ed", db => set_role(edit db, "ed", :head_setter))
  expect not is_allowed("bo", db => db.crew.remove(("open", "cy")))
}

test "a competition always has a head setter" {
  cup = Competition { name: "Cup", date: none }
  expect not is_allowed("ann", db => db.crew.remove(("open", "ann")))
  expect not is_allowed("ann", db => set_role(edit db, "ann", :setter))
  expect not is_allowed("ed", db => db.competitions.put("cup", cup))
  expect is_allowed("ed", db => {
    db.competitions.put("cup", cup)
    set_role(edit db, "ed", :head_setter, "cup")
  })
}

test "only its competition's setters set, change or delete a route" {
  user_id = each("ann", "bo", "cy", "di", "ed")
  own = Route { ..sample_route(), setter_id: user_id }
  (id, route) = each(("slab", with_moved(saved_route(), 2)), ("roof", own))
  is_setter = user_id == "ann" or user_id == "bo"
  expect is_allowed(user_id, db => put_route(edit db, route, id)) == is_setter
  expect is_allowed(user_id, db => db.remove_routes(["slab"])) == is_setter
  expect not is_allowed("cy", db => db.remove_routes(["arete"]))
}

test "a route is set in its setter's name, and only they or a head setter delete it" {
  expect not is_allowed("ann", db => put_route(edit db, sample_route(), "roof"))
  expect not is_allowed("ann", db => put_route(edit db, Route {
    ..saved_route(),
    setter_id: "ann",
  }))

  expect is_allowed("flo", db => put_route(edit db, with_moved(saved_route(), 2)))
  expect not is_allowed("flo", db => db.remove_routes(["slab"]))
}

test "a route that's deleted leaves no attempts" {
  expect not is_allowed("ann", db => db.routes.remove("slab"))
}

test "a route's record of changed holds is never rewritten" {
  wall = each(sample_route(), with_moved(sample_route(), 2)).wall
  expect not is_allowed("ann", db => put_route(edit db, Route { ..saved_route(), wall }))
}

test "a route never grows past 500 changes or 1,000 answers" {
  extra = each(0, 1)
  var moved = saved_route(), answered = saved_route()
  for _ in 1..500 + extra { moved = with_moved(moved, 2) }
  answered.answers.grow_by(999 + extra, copy answered.answers[0])
  expect is_allowed("bo", db => put_route(edit db, each(moved, answered))) == (extra == 0)
}

test "a saved answer is never removed" {
  changed = with_verdict(saved_route(), [1, 8], :to_fix, "ann")
  expect is_allowed("ann", db => put_route(edit db, changed))
  expect not is_allowed("ann", db => put_route(edit db, Route { ..saved_route(), answers: [] }))
}

test "editing a route or changing a hold leaves every answer as it was" {
  edited = each(
    Route { ..saved_route(), name: "Roof" },
    Route { ..saved_route(), plan: Plan { sequence: [1, 2, 8], required: [2] } },
    with_moved(saved_route(), 2),
  )
  expect is_allowed("bo", db => put_route(edit db, edited))
  expect not is_allowed("bo", db => put_route(edit db, with_verdict(edited, [1, 8], :to_fix, "bo")))
  expect not is_allowed("bo", db => put_route(edit db, with_allowed(edited, [1, 3, 8])))
}

test "a setter answers one bypass at a time, in their own name" {
  answered = with_verdict(saved_route(), [1, each(8, 7)], :to_fix, "bo")
  expect is_allowed("bo", db => put_route(edit db, answered))
  expect not is_allowed("ann", db => put_route(edit db, answered))
  expect not is_allowed("bo", db => put_route(edit db, with_allowed(answered, [1, 3, 8])))
  expect not is_allowed("bo", db => put_route(edit db, saved_route(), "roof"))
}

test "a bypass's methods are given the same answer" {
  verdict = each(Verdict.to_fix, Verdict.allowed)
  marked = with_verdict(saved_route(), [1, 3, 8], :to_fix, "bo")
  other = Answer { ..marked.answers[1], sequence: [2, 3, 8], verdict }
  answered = Route { ..marked, answers: marked.answers + [other] }
  expect is_allowed("bo", db => put_route(edit db, answered)) == (verdict == :to_fix)
}

test "an answer is for the skipped holds, the crossing and the wall as they are when it's given" {
  is_new = each(true, false)
  fair = with_verdict(saved_route(), if is_new { [1, 5, 8] } else { [1, 8] }, :allowed, "ann")
  var answered = copy fair
  edit answer = answered.answers[fair.answers.size - 1]
  answer.skipped = each([4], [4, 6], [4, 5, 6], [4, 5, 6, 7])
  answer.crossing = each([1], [1, 8], [1, 5, 8])
  answer.version = each(0, 1, 2)
  expect is_allowed("ann", db => put_route(edit db, answered)) == (answered == fair)
}

test "only the crew post attempts, in their own names, on a wall that there has been" {
  expect is_allowed("cy", db => put_attempt(edit db, "new", climbed([1], version: each(0, 1))))
  expect not is_allowed("cy", db => put_attempt(edit db, "new", climbed([1], version: 2)))
  expect not is_allowed("cy", db => put_attempt(edit db, "new", climbed([1]), "no-route"))
  expect not is_allowed("ann", db => put_attempt(edit db, "new", climbed([1], tester_id: "cy")))
  outsider = each("di", "ed")
  expect not is_allowed(
    outsider,
    db => put_attempt(edit db, "new", climbed([1], tester_id: outsider)),
  )
}

test "an attempt is never edited, and only its tester withdraws it" {
  expect is_allowed("cy", db => db.attempts.remove(("slab", "first")))
  expect not is_allowed("ann", db => db.attempts.remove(("slab", "first")))
  expect not is_allowed("cy", db => put_attempt(edit db, "first", climbed([1, 9, 8], version: 1)))
}

test "a route that's removed takes its own attempts with it, and no others" {
  var db = sample_state()
  put_route(edit db, sample_route(), "slab2")
  put_attempt(edit db, "other", climbed([1]), "slab2")
  db.remove_routes(["slab"])
  expect db.routes.all().keys() == ["arete", "slab2"]
    and db.attempts.all().keys() == [("slab2", "other")]
}
