import server/scenarios { TestClient, anonymous, kill, start }
import ./account { joined }
import ./crew
import ./main { play }
import ./route_page
import ./scenes { Event, climb, methods_for, open_route, position_of }

with scenarios

test "the same holds in the same order are one method, however they're typed" {
  play(() => {
    (Event { ann, bo, .. }, id) = open_route()
    expect climb(bo, id, "1 2 3 4 5 6 7 8") is :new_method
    expect climb(ann, id, "1,2,3,4,5,6,7,08") is :known_method
    expect climb(bo, id, "1 3 2 4 5 6 7 8") is :new_method
    testers = methods_for(ann, id).map(method => method.attempts.map(it => it.tester))
    expect testers == [["Bo", "Ann"], ["Bo"]]
  })
}

test "a tester sees the plan and the other attempts only while they have one of their own" {
  play(() => {
    (Event { ann, bo, .. }, id) = open_route()
    _ = climb(ann, id, "1 9 8")
    expect bo.send(Server.route_page.get(id)).findings is none
    _ = climb(bo, id, "1 2")
    [theirs, own] = methods_for(bo, id).map(it => it.attempts[0]) else panic("not two")
    expect own.is_mine and not theirs.is_mine
    expect bo.send(Server.attempts.withdraw(id, theirs.id)) fails e and e.kind is :forbidden
    expect ann.send(Server.attempts.withdraw(id, own.id)) fails e and e.kind is :forbidden
    bo.send(Server.attempts.withdraw(id, own.id))
    expect bo.send(Server.attempts.withdraw(id, own.id)) fails e and e.message.contains("already")
    expect bo.send(Server.route_page.get(id)).findings is none
  })
}

test "an attempt is refused if it's from outside the crew, or from a wall that there hasn't been" {
  play(() => {
    (Event { ann, bo, .. }, id) = open_route()
    posting = Server.attempts.post(id, 0, "1 8", "")
    expect joined("Mal").send(posting) fails e and e.kind is :not_found
    expect anonymous().send(posting) fails e and e.kind is :signed_out
    expect climb(bo, id, "1 10") fails e and e.message == "Hold 10 isn't on the wall."
    expect bo.send(Server.attempts.post(id, 1, "1 8", "")) fails e and e.kind is :invalid
    expect methods_for(ann, id).is_empty()
  })
}

test "an attempt is saved once, even if the server crashes or its disk fails" {
  play(() => {
    (Event { ann, bo, .. }, id) = open_route()
    (same_call, posting) =
      (bo.with_header("idempotency-key", "k1"), Server.attempts.post(id, 0, "1 9 8", ""))
    _ = simulate(() => same_call.post_call(posting))
    kill()
    start([])
    expect same_call.send(posting) is :new_method
    expect methods_for(ann, id).map(method => method.attempts.size) == [1]
  })
}

test "someone who is removed from the crew loses the route, and their attempts stay" {
  play(() => {
    (event, id) = open_route()
    _ = climb(event.bo, id, "1 9 8")
    event.ann.send(Server.crew.remove(event.id, position_of(event.ann, event.id, "Bo")))
    expect event.bo.send(Server.route_page.get(id)) fails e and e.kind is :not_found
    expect event.bo.send(Server.attempts.post(id, 0, "1", "")) fails e and e.kind is :not_found
    expect methods_for(event.ann, id)[0].attempts[0].tester == "Bo"
  })
}
