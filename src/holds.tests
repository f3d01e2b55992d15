import tasks
import server/scenarios { TestClient, kill, start }
import ./attempts { climb, findings_for, open_route }
import ./crew { Event }
import ./main { play }
import ./route_page

with scenarios

const far_left = Spot { x: 10, y: 60 }

pub fn move_hold(
  setter: TestClient,
  route_id: Str,
  number: HoldNumber,
  to: Spot? = far_left,
  note: Str = "",
) {
  changes = setter.send(Server.route_page.get(route_id)).changes
  seen = SeenHold { number, times_changed: changes.count(change => change.hold == number) }
  setter.send(Server.holds.change(route_id, Seen.of(seen), to, note))
}

fn as_first_set(number: HoldNumber) -> Seen<SeenHold> {
  Seen.of(SeenHold { number, times_changed: 0 })
}

fn counted(reader: TestClient, route_id: Str) -> List<List<HoldNumber>> {
  findings_for(reader, route_id).methods.map(method => method.sequence)
}

test "moving a hold ends the attempts that used it, and no others, even after a restart" {
  play(() => {
    (Event { ann, bo, .. }, id) = open_route()
    for sequence in ["1 9 8", "1 3 8"] { _ = climb(bo, id, sequence) }
    move_hold(ann, id, 9, to: each(some(far_left), some(Spot { x: 50, y: 40 }), none))
    kill()
    start([])
    expect counted(ann, id) == [[1, 3, 8]]
    expect findings_for(ann, id).out_of_date.map(it => (it.sequence, it.changed))
      == [([1, 9, 8], [9])]
  })
}

test "an attempt from an old screen counts only if it avoided the moved holds" {
  play(() => {
    (Event { ann, bo, .. }, id) = open_route()
    for hold in [9, 2, 5] { move_hold(ann, id, hold) }
    expect bo.send(Server.attempts.post(id, 0, "1 9 2 9 8", "")) == :out_of_date([2, 9])
    expect bo.send(Server.attempts.post(id, 1, "1 9 2 8", "")) == :out_of_date([2])
    expect counted(ann, id).is_empty()
    expect bo.send(Server.attempts.post(id, 0, "1 3 8", "")) is :new_method
    expect climb(bo, id, "1 9 2 8") is :new_method
    expect counted(ann, id) == [[1, 3, 8], [1, 9, 2, 8]]
  })
}

test "an attempt that races the move of its hold never counts, whichever arrives first" {
  play(() => {
    simulate(only: [], () => {
      (Event { ann, bo, .. }, id) = open_route()
      replies = tasks.map_index(2, i => if i == 0 {
        bo.post_call(Server.attempts.post(id, 0, "1 9 8", ""))
      } else {
        ann.post_call(Server.holds.change(id, as_first_set(9), far_left, ""))
      })

      expect replies.all(reply => reply.status() == 200)
      expect counted(ann, id).is_empty() and findings_for(ann, id).out_of_date.size == 1
    })
  })
}

test "a move that two setters both record is saved once" {
  play(() => {
    (event, id) = open_route()
    moving = Server.holds.change(id, as_first_set(each(9, 10)), far_left, "")
    expect event.bo.send(moving) fails e and e.kind is :forbidden
    event.ann.send(moving)
    expect event.ann.send(moving) fails e and e.message.starts_with("Someone else has just changed")
    expect event.bo.send(Server.route_page.get(id)).version == 1
  })
}

test "an added hold gets a number that no other has had, and wasn't there before" {
  play(() => {
    (Event { ann, bo, .. }, id) = open_route()
    move_hold(ann, id, 9, to: none)
    expect move_hold(ann, id, each(9, 11)) fails e and e.message.ends_with("isn't on the wall.")
    expect move_hold(ann, id, 4, to: none) fails e
      and e.message.starts_with("Hold 4 is in the plan.")
    move_hold(ann, id, 10)
    expect climb(bo, id, "1 9 8") fails e and e.message == "Hold 9 isn't on the wall."
    expect bo.send(Server.attempts.post(id, 1, "1 10 8", "")) fails e
      and e.message == "Hold 10 wasn't on the wall then."
    expect climb(bo, id, "1 10 8") is :new_method
    page = bo.send(Server.route_page.get(id))
    expect page.holds.map(hold => hold.number) == [1, 2, 3, 4, 5, 6, 7, 8, 10]
    expect page.changes.map(change => change.kind) == [:removed, :added]
  })
}
