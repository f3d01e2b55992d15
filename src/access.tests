import calls { Edit, ExportCall, Seen }
import server/access_test { Customer }
import server/scenarios { TestClient, anonymous }
import server/two_worlds
import ../share/bypasses { SeenBypass, Verdict }
import ../share/sequences { HoldNumber }
import ./account { joined, signed_in }
import ./attempts
import ./competitions { CompetitionDetails }
import ./crew
import ./holds { SeenHold }
import ./main { play, play_with_stray_ids }
import ./people { invited }
import ./scenes {
  Event, alerted, answer_first, climb, first_bypass, let_in, move_hold, open_route, position_of,
  set_route, spring_open, usual_details,
}
import ./setting { NewRoute, RouteDetails }
import ./shortcuts
import ./wall { ladder }
import ./route_page
import ./board

// This fails if someone can see or change what's another crew's, or do what their role may not. It
// finds each export by itself. What the app is meant to share is listed here.
test "each call keeps crews apart" with scenarios {
  set_time_limit(5m)
  access_test.run(play, set_up_crew, [
    :shared("/_calls/account/join"),
    :shared("/_calls/reset/*"),
    // Whoever has the crew's link sees the competition's name, and may ask to join.
    :shared("/_calls/crew/invitation /_calls/crew/ask_to_join"),
    // The test has its leaver start a competition of their own, whose routes they rightly keep.
    // `refused`, and the two tests of a former setter, check that they can't read the old crew's.
    :outlives_removal(reads_of_routes),
    :untested("/_calls/people/*"),
  ])
}

// The site's staff have a test of their own, since the one above would have them disable the
// accounts that it needs.
test "each call about accounts keeps users apart" with scenarios {
  set_time_limit(5m)
  access_test.run(play, set_up_users, [
    :shared("/_calls/account/join"),
    :shared("/_calls/reset/*"),
    :untested(beyond_accounts),
  ])
}

// The first test can't try these, since each works only once.
test "a head setter of another crew, or a former one, can't give roles or answer here"
    with scenarios {
  play(() => {
    (event, id) = open_route()
    _ = climb(event.bo, id, "1 9 8")
    former = event.add("Cy", :head_setter)
    _ = former.send(Server.competitions.start(CompetitionDetails { name: "Cup", date: none }))
    answering = Server.shortcuts.answer(id, first_bypass(former, id), :allowed)
    promoting = Server.crew.set_role(event.id, position_of(former, event.id, "Bo"), :setter)
    event.ann.send(Server.crew.remove(event.id, position_of(former, event.id, "Cy")))
    for call in [answering, promoting] { expect former.send(call) fails e and e.kind is :not_found }
  })
}

// The tests above let a `:shared` call send anything. This one plays a scene twice, changing only
// a secret, and fails if any call then sends an outsider something different.
test "only staff can tell what a member's email address is" with scenarios {
  set_time_limit(5m)
  two_worlds.run(play_with_stray_ids, worlds => {
    (admin, (bo, _)) = (signed_in("admin"), invited("bo"))
    _ = worlds.secretly_either(
      owner: admin,
      outsiders: [bo, anonymous()],
      () => admin.post_call(Server.people.invite("Ann", "ann@example.com", :member)),
      () => admin.post_call(Server.people.invite("Ann", "amy@example.com", :member)),
    )
  })
}

test "nobody outside the crew, even the site's admin, can tell that a route was set"
    with scenarios {
  set_time_limit(5m)
  two_worlds.run(play_with_stray_ids, worlds => {
    (event, waiting) = (spring_open(), joined("Cy"))
    waiting.send(Server.crew.ask_to_join(event.id))
    outsiders = [waiting, joined("Di"), signed_in("admin"), anonymous()]
    adding = Server.setting.add(event.id, NewRoute {
      spots: ladder(9).first_spots,
      details: usual_details(),
    })

    _ = worlds.secretly(owner: event.ann, outsiders: outsiders, () => event.ann.post_call(adding))
  })
}

type Parting = removed | left | made_to_wait

// Cy sets a route for the event and finds a shortcut on it, and then stops being on its crew. They
// keep a competition of their own, with an alert for holds 5 and 6. Returns them and the first
// route.
fn former_setter(event: Event, parting: Parting) -> (TestClient, Text) {
  cy = event.add("Cy", :setter)
  cup = cy.send(Server.competitions.start(CompetitionDetails { name: "Cup", date: none }))
  _ = climb(cy, set_route(cy, cup, "Roof"), "1 4 8")
  id = set_route(cy, event.id)
  _ = climb(cy, id, "1 9 8")
  expect alerted(cy) == [[4, 5, 6], [5, 6]]
  position = position_of(event.ann, event.id, "Cy")
  match parting {
    :removed => event.ann.send(Server.crew.remove(event.id, position))
    :left => cy.send(Server.crew.leave(event.id))
    :made_to_wait => event.ann.send(Server.crew.set_role(event.id, position, :waiting))
  }

  (cy, id)
}

test "a former setter loses all four reads of the crew's routes, even of one that they set"
    with scenarios {
  play(() => {
    (event, parting) = (spring_open(), each(Parting.removed, Parting.left, Parting.made_to_wait))
    (cy, id) = former_setter(event, parting)
    _ = climb(event.bo, id, "1 6 8")
    expect alerted(cy) == [[5, 6]] and alerted(event.ann) == [[4, 5], [4, 5, 6]]
    expect cy.send(Server.route_page.get(id)) fails e and e.kind is :not_found
    expect cy.send(Server.setting.editable(id)) fails e and e.kind is :not_found
    expect cy.send(Server.board.routes(event.id)) fails e
      and e.kind == if parting == :made_to_wait { :forbidden } else { :not_found }
  })
}

test "a former setter can't tell that a new shortcut was found on their route" with scenarios {
  set_time_limit(5m)
  parting = each(Parting.removed, Parting.made_to_wait)
  two_worlds.run(play_with_stray_ids, worlds => {
    event = spring_open()
    (cy, id) = former_setter(event, parting)
    posting = Server.attempts.post(id, 0, "1 6 8", "")
    _ = worlds.secretly(owner: event.ann, outsiders: [cy], () => event.ann.post_call(posting))
  })
}

test "a tester who hasn't posted can't tell which holds are the hard section" with scenarios {
  set_time_limit(5m)
  two_worlds.run(
    play_with_stray_ids,
    worlds => {
      (event, id) = open_route()
      _ = climb(event.ann, id, "1 2 3 7 8")
      _ = worlds.secretly_either(
        owner: event.ann,
        outsiders: [event.bo],
        () => event.ann.post_call(replanning(id, "1 2 3 4 5 8", [2])),
        () => event.ann.post_call(replanning(id, "1 3 5 7 8", [5, 7])),
      )

      // A setter would be refused these in only one of the worlds.
      taking_off =
        Server.holds.change(id, Seen.of(SeenHold { number: 2, times_changed: 0 }), none, "")
      guess = SeenBypass { crossing: [3, 7], skipped: [5], since: 0, verdict: none }
      for probe in [taking_off, Server.shortcuts.answer(id, Seen.of(guess), :allowed)] {
        expect event.bo.send(probe) fails e and e.kind is :forbidden
      }
    },
    except: ["POST /_calls/attempts/post", "POST /_calls/attempts/repeat"],
  )
}

fn replanning(
  route_id: Str,
  sequence: Str,
  required: List<HoldNumber>,
) -> ExportCall<RouteDetails> {
  planned = RouteDetails { ..usual_details(), sequence, required }
  Server.setting.update(route_id, Edit.of(usual_details(), planned))
}

const beyond_accounts = """
  /_calls/* except /_calls/account/* /_calls/people/* /_calls/reset/* /_calls/session
  /_calls/sign_out
  """

// List what a lower role may use after `except`, so that a route that's added later is refused too.
const only_for_admins = """
  /_calls/people/* except /_calls/people/list /_calls/people/invite /_calls/people/withdraw
  /_calls/people/set_disabled
  """

// This is called for each of two users, on one server. If the test can't make an export work, it
// prints a line to add here, and a release waits for that.
fn set_up_users(name: Str) -> Customer {
  (user, signed_out, admin) = (joined(name), joined("old-{name}"), signed_in("admin"))
  expect signed_out.post("/_calls/sign_out", "").status() == 204
  ((clerk, _), (leaver, leaver_id)) =
    (invited("clerk-{name}", :staff), invited("left-{name}", :staff))
  Customer {
    people: [user],
    staff: [copy admin, copy clerk],  // They may see every user's data.
    staff_only: ["/_calls/people/*"],
    refused: [(signed_out, "/_calls/account/my_name"), (clerk, only_for_admins)],
    leavers: [(leaver, admin.new_call(Server.people.set_disabled(leaver_id, true)))],
  }
}

const reads_of_routes = """
  /_calls/board/routes /_calls/route_page/get /_calls/setting/editable /_calls/shortcuts/alerts
  """

// These two list what may be used, so that an export that's added later is refused too. The alerts
// are from all of someone's competitions, so they refuse nobody, and have tests of their own above.
const not_for_outsiders = """
  /_calls/* except /_calls/account/* /_calls/reset/* /_calls/session /_calls/sign_out
  /_calls/competitions/mine /_calls/competitions/start /_calls/crew/invitation
  /_calls/crew/ask_to_join /_calls/shortcuts/alerts
  """

const not_for_testers = """
  {not_for_outsiders} /_calls/competitions/overview /_calls/crew/list /_calls/crew/leave
  /_calls/board/routes /_calls/route_page/get /_calls/attempts/post /_calls/attempts/repeat
  /_calls/attempts/withdraw
  """

// This is called for each of two crews, on one server. Its calls are the test's examples.
fn set_up_crew(name: Str) -> Customer {
  (newcomer, changing) = (joined(name), Server.account.change_password("a-password", "a-password"))
  head = newcomer.with_login(newcomer.post_call(changing))
  id = head.send(Server.competitions.start(CompetitionDetails { name: "{name} cup", date: none }))
  tester = let_in(head, id, "tester-{name}", :tester)
  leaver = let_in(head, id, "left-{name}", :setter)
  spare = let_in(head, id, "spare-{name}", :tester)
  head.send(Server.crew.set_role(id, position_of(head, id, "spare-{name}"), :setter))
  head.send(Server.crew.remove(id, position_of(head, id, "spare-{name}")))
  route_id = set_route(head, id, "{name} slab")
  for climber in [copy head, copy tester, copy leaver] {
    _ = climber.send(Server.attempts.post(route_id, 0, "1 9 8", "{name} went left"))
    _ = climber.send(Server.attempts.repeat(route_id, 0, "1 9 8"))
  }

  move_hold(head, route_id, 2, note: "{name} moved it")
  _ = climb(tester, route_id, "1 3 8", "{name} went right")
  for verdict in Verdict.all { answer_first(head, route_id, verdict) }
  _ = climb(head, route_id, "1 4 8", "{name} went straight up")  // This one is left to answer.
  removal = head.new_call(Server.crew.remove(id, position_of(head, id, "left-{name}")))
  Customer {
    people: [head, copy tester],
    refused: [(tester, not_for_testers), (spare, not_for_outsiders)],
    leavers: [(leaver, removal)],
  }
}
