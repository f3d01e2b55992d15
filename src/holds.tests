import tasks
import test_tabs { BrowserTab, css }
import server/scenarios { TestClient, becomes_true, kill, start, wait }
import ./attempts
import ./main { play }
import ./route_page
import ./scenes {
  Event, alerted, as_it_is_now, before_the_move, climb, far_left, findings_for, methods_for,
  move_hold, open_route, post_by_form,
}

with scenarios

fn as_first_set(number: HoldNumber) -> Seen<SeenHold> {
  Seen.of(SeenHold { number, times_changed: 0 })
}

fn counted(reader: TestClient, route_id: Str) -> List<List<HoldNumber>> {
  methods_for(reader, route_id).map(method => method.sequence)
}

test "moving a hold ends the attempts that used it, and no others, even after a restart" {
  play(() => {
    (Event { ann, bo, .. }, id) = open_route()
    for sequence in ["1 9 8", "1 3 8"] { _ = climb(bo, id, sequence) }
    move_hold(ann, id, 9, to: each(some(far_left), some(Spot { x: 50, y: 40 }), none))
    kill()
    start([])
    expect counted(ann, id) == [[1, 3, 8]]
    expect findings_for(ann, id).out_of_date.map(it => (it.sequence, it.changed))
      == [([1, 9, 8], [9])]
  })
}

test "an attempt from an old screen counts only if it avoided the moved holds" {
  play(() => {
    (Event { ann, bo, .. }, id) = open_route()
    for hold in [9, 2, 5] { move_hold(ann, id, hold) }
    expect bo.send(Server.attempts.post(id, 0, "1 9 2 9 8", "")) == :out_of_date([2, 9])
    expect bo.send(Server.attempts.post(id, 1, "1 9 2 8", "")) == :out_of_date([2])
    expect counted(ann, id).is_empty()
    expect bo.send(Server.attempts.post(id, 0, "1 3 8", "")) is :new_method
    expect climb(bo, id, "1 9 2 8") is :new_method
    expect counted(ann, id) == [[1, 3, 8], [1, 9, 2, 8]]
  })
}

test "an attempt that races the move of its hold never counts, whichever arrives first" {
  play(() => {
    (Event { ann, bo, .. }, id) = open_route()
    simulate(only: [], () => {
      replies = tasks.map_index(2, i => if i == 0 {
        bo.post_call(Server.attempts.post(id, 0, "1 9 8", ""))
      } else {
        ann.post_call(Server.holds.change(id, as_first_set(9), far_left, ""))
      })

      expect replies.all(reply => reply.status() == 200)
      expect counted(ann, id).is_empty() and findings_for(ann, id).out_of_date.size == 1
    })
  })
}

test "a move that two setters both record is saved once" {
  play(() => {
    (event, id) = open_route()
    moving = Server.holds.change(id, as_first_set(each(9, 10)), far_left, "")
    expect event.bo.send(moving) fails e and e.kind is :forbidden
    event.ann.send(moving)
    expect event.ann.send(moving) fails e and e.message.starts_with("Someone else has just changed")
    expect event.bo.send(Server.route_page.get(id)).version == 1
  })
}

test "an added hold gets a number that no other has had, and wasn't there before" {
  play(() => {
    (Event { ann, bo, .. }, id) = open_route()
    move_hold(ann, id, 9, to: none)
    expect move_hold(ann, id, each(9, 11)) fails e and e.message.ends_with("isn't on the wall.")
    expect move_hold(ann, id, 4, to: none) fails e
      and e.message.starts_with("Hold 4 is in the plan.")
    move_hold(ann, id, 10)
    expect climb(bo, id, "1 9 8") fails e and e.message == "Hold 9 isn't on the wall."
    expect bo.send(Server.attempts.post(id, 1, "1 10 8", "")) fails e
      and e.message == "Hold 10 wasn't on the wall then."
    expect climb(bo, id, "1 10 8") is :new_method
    page = bo.send(Server.route_page.get(id))
    expect page.holds.map(hold => hold.number) == [1, 2, 3, 4, 5, 6, 7, 8, 10]
    expect page.changes.map(change => change.kind) == [:removed, :added]
  })
}

// ## Through the page

test "a setter is told what a move will end, records it, and sees it in the history"
    with test_tabs {
  play(() => {
    (Event { ann, bo, .. }, id) = open_route()
    for sequence in ["1 9 8", "1 9 8", "1 2 9", "1 2 3"] { _ = climb(bo, id, sequence) }
    tab = ann.open_tab("/routes/{id}")
    tab.click("Change a hold")
    tab.click("Hold 9")
    expect tab.has_text(css(".alert"), "3 attempts used this hold")
    tab.type("Across", "80")
    tab.type("Height", "100")
    tab.type("A note for the testers", "Out of reach now")
    tab.click("Record the change")

    expect tab.texts(css("h3")) == ["On the plan, with no top"]
    expect tab.texts(css("#changes strong, #changes .note"))
      == ["Hold 9 was moved", "Out of reach now"]
    expect bo.send(Server.route_page.get(id)).holds[8].spot == Spot { x: 80, y: 30 }
    tab.click("3 attempts no longer count")
    expect tab.texts(css(".step-changed")) == ["9", "9", "9"]
  })
}

test "a setter turns a hold, takes one off and adds one, and a tester can't" with test_tabs {
  play(() => {
    (Event { ann, bo, .. }, id) = open_route()
    tab = ann.open_tab("/routes/{id}")
    for clicks in [
      ["Hold 4"][..],
      ["Hold 9", "It's been taken off the wall"][..],
      ["Add hold 10"][..],
    ] {
      tab.click("Change a hold")
      for target in clicks { tab.click(target) }
      tab.click("Record the change")
    }

    expect tab.texts(css("#changes strong"))
      == ["Hold 10 was added", "Hold 9 was taken off", "Hold 4 was adjusted"]
    expect tab.is_visible("The change to hold 9 is recorded.")
    expect not bo.open_tab("/routes/{id}").is_visible("Change a hold")
    expect bo.open_tab("/routes/{id}/holds").is_visible("Only a setter can change a route's holds.")
  })
}

// Someone else's change stops the first press, and the setter presses again.
fn record_anyway(tab: BrowserTab) {
  tab.click("Record the change")
  if tab.is_visible("Record the change") { tab.click("Record the change") }
}

test "two setters who each add a hold get two holds" with test_tabs {
  play(() => {
    (event, id) = open_route()
    tab = event.ann.open_tab("/routes/{id}/holds")
    tab.click("Add hold 10")
    tab.type("A note for the testers", "A foothold")
    move_hold(event.add("Cy", :setter), id, 10)
    _ = climb(event.bo, id, "1 10 8")
    wait(15s)
    record_anyway(tab)
    expect tab.texts(css("#changes strong, #changes .note"))
      == ["Hold 11 was added", "A foothold", "Hold 10 was added"]
    expect tab.is_visible("The change to hold 11 is recorded.")
    expect counted(event.ann, id) == [[1, 10, 8]]
  })
}

type Work = turn | move | add

test "a setter's change is recorded as what they did, whatever another records meanwhile"
    with test_tabs {
  play(() => {
    (event, id) = open_route()
    (cy, tab) = (event.add("Cy", :setter), event.ann.open_tab("/routes/{id}/holds"))
    work = each(Work.turn, Work.move, Work.add)
    tab.click(if work == :add { "Add hold 10" } else { "Hold 9" })
    if work != :turn {
      tab.type("Across", "80")
      tab.type("Height", "100")
    }

    move_hold(cy, id, each(9, 5, 10))
    var expected = Map.of(cy.send(Server.route_page.get(id)).holds, it => (it.number, it.spot))
    if each(true, false) { wait(15s) }
    record_anyway(tab)

    number = if work == :add { HoldNumber(expected.size + 1) } else { 9 }
    if work != :turn { expected[number] = Spot { x: 80, y: 30 } }
    page = cy.send(Server.route_page.get(id))
    expect Map.of(page.holds, it => (it.number, it.spot)) == expected
    expect page.changes[1..].map(change => change.hold) == [number]
  })
}

test "a tester whose screen has caught up with a move has to say when they climbed" with test_tabs {
  play(() => {
    (Event { ann, bo, .. }, id) = open_route()
    tab = bo.open_tab("/routes/{id}/attempt")
    tab.type("Holds, in order", "1 9 8")
    move_hold(ann, id, 9)
    expect becomes_true(15s, () => tab.is_visible(as_it_is_now))
    if each(true, false) { tab.reload() }
    post_by_form(tab, "1 9 8")
    expect tab.is_visible("Say when you climbed it.")
    was_before = each(true, false)
    tab.click(if was_before { before_the_move } else { as_it_is_now })
    tab.click("Post attempt")
    expect tab.address() == "/routes/{id}" and counted(ann, id).is_empty() == was_before
  })
}

test "a tester's answer doesn't carry over a later move" with test_tabs {
  play(() => {
    (Event { ann, bo, .. }, id) = open_route()
    move_hold(ann, id, 9)
    _ = climb(bo, id, "1 2")
    tab = bo.open_tab("/routes/{id}/attempt")
    tab.type("Holds, in order", "1 9 8")
    if each(true, false) { tab.click(before_the_move) }
    tab.click(as_it_is_now)
    expect tab.is_checked(as_it_is_now)

    for hold in each([8][..], [5, 8][..]) { move_hold(ann, id, hold) }
    expect becomes_true(15s, () => not tab.is_checked(as_it_is_now))
    expect ticked(tab).is_empty()
    tab.click("Post attempt")
    expect tab.is_visible("Say when you climbed it.")
    expect counted(ann, id) == [[1, 2]] and alerted(ann).is_empty()
  })
}

test "an attempt from another device doesn't answer for a form that was already open"
    with test_tabs {
  play(() => {
    (Event { ann, bo, .. }, id) = open_route()
    tab = bo.open_tab("/routes/{id}/attempt")
    tab.type("Holds, in order", "1 9 8")
    move_hold(ann, id, 9)
    _ = climb(bo, id, "1 2")
    wait(15s)
    tab.click("Post attempt")
    expect tab.is_visible("Say when you climbed it.") and counted(ann, id) == [[1, 2]]
  })
}

// The answers to "When did you climb?" that are ticked.
fn ticked(tab: BrowserTab) -> List<Text> {
  tab.texts(css(".when-climbed label")).filter(choice => tab.is_checked(choice))
}

test "an attempt on unchanged holds doesn't say when the next one was climbed" with test_tabs {
  play(() => {
    (Event { ann, bo, .. }, id) = open_route()
    move_hold(ann, id, 9)
    tab = bo.open_tab("/routes/{id}/attempt")
    post_by_form(tab, "1 2 3")
    tab.click("Post an attempt")
    tab.type("Holds, in order", "1 2 3 9 7 8")
    tab.type("Comment", "Long reach")
    expect ticked(tab).is_empty()
    tab.click("Post attempt")
    expect tab.is_visible("Say when you climbed it.")
    expect tab.value("Holds, in order") == "1 2 3 9 7 8" and tab.value("Comment") == "Long reach"
    expect counted(ann, id) == [[1, 2, 3]] and findings_for(ann, id).out_of_date.is_empty()
    expect alerted(ann).is_empty()

    tab.click(before_the_move)
    tab.click("Post attempt")
    expect findings_for(ann, id).out_of_date.map(it => (it.sequence, it.changed))
      == [([1, 2, 3, 9, 7, 8], [9])]
    expect counted(ann, id) == [[1, 2, 3]] and alerted(ann).is_empty()
  })
}

test "a tester is asked about a hold that was turned or taken off, but not one that was added"
    with test_tabs {
  play(() => {
    (Event { ann, bo, .. }, id) = open_route()
    (to, word) = each((some(Spot { x: 50, y: 40 }), "adjusted"), (none, "taken off"))
    move_hold(ann, id, 9, to: to)
    move_hold(ann, id, 10)
    tab = bo.open_tab("/routes/{id}/attempt")
    post_by_form(tab, "1 10 8")
    tab.click("Post an attempt")
    post_by_form(tab, "1 9 8")
    expect tab.is_visible("Say when you climbed it.")
    tab.click("Before hold 9 was {word}, on Mar 1, 2027, 9:00 AM")
    tab.click("Post attempt")
    expect counted(ann, id) == [[1, 10, 8]] and findings_for(ann, id).out_of_date.size == 1
  })
}

test "a tester is asked about an added hold once it has been moved, turned or taken off"
    with test_tabs {
  play(() => {
    (Event { ann, bo, .. }, id) = open_route()
    (to, word) = each(
      (some(Spot { x: 80, y: 20 }), "moved"),
      (some(far_left), "adjusted"),
      (none, "taken off"),
    )
    move_hold(ann, id, 10)
    move_hold(ann, id, 10, to: to)
    tab = bo.open_tab("/routes/{id}/attempt")
    post_by_form(tab, "1 10 8")
    expect tab.is_visible("Say when you climbed it.")
    before = "Before hold 10 was {word}, on Mar 1, 2027, 9:00 AM"
    expect tab.texts(css(".when-climbed label")) == [as_it_is_now, before]
    tab.click(before)
    tab.click("Post attempt")
    expect counted(ann, id).is_empty()
    expect findings_for(ann, id).out_of_date.map(it => it.changed) == [[10]]
  })
}

test "a tester says when they climbed each attempt, even a repeat" with test_tabs {
  play(() => {
    (Event { ann, bo, .. }, id) = open_route()
    move_hold(ann, id, 9)
    tab = bo.open_tab("/routes/{id}/attempt")
    goes_back = each(true, false)
    for posted in 1..=2 {
      tab.type("Holds, in order", "1 2 3 9 7 8")
      expect ticked(tab).is_empty()
      tab.click(as_it_is_now)
      tab.click("Post attempt")
      expect methods_for(ann, id).map(method => method.attempts.size) == [posted]
      expect alerted(ann) == [[4, 5, 6]]
      if goes_back { tab.back() } else { tab.click("Post an attempt") }
    }
  })
}

test "before one move says nothing of an earlier move of another hold" with test_tabs {
  play(() => {
    (Event { ann, bo, .. }, id) = open_route()
    for hold in [2, 9] { move_hold(ann, id, hold) }
    tab = bo.open_tab("/routes/{id}/attempt")
    tab.type("Holds, in order", "1 9 8")
    tab.click(before_the_move)
    tab.type("Holds, in order", each("1 2 8", "1 2 9 8"))
    expect ticked(tab).is_empty()
    tab.click("Post attempt")
    expect tab.is_visible("Say when you climbed it.")
    expect counted(ann, id).is_empty() and findings_for(ann, id).out_of_date.is_empty()

    // A correction that leaves no changed hold needs no answer.
    post_by_form(tab, "1 3 8")
    expect counted(ann, id) == [[1, 3, 8]]
  })
}

test "before one move is before a later one too" with test_tabs {
  play(() => {
    (Event { ann, bo, .. }, id) = open_route()
    for hold in [5, 9] { move_hold(ann, id, hold) }
    tab = bo.open_tab("/routes/{id}/attempt")
    tab.type("Holds, in order", "1 5 8")
    tab.click("Before hold 5 was moved, on Mar 1, 2027, 9:00 AM")
    tab.type("Holds, in order", "1 9 8")
    expect ticked(tab) == [before_the_move]
    tab.click("Post attempt")
    expect findings_for(ann, id).out_of_date.map(it => (it.sequence, it.changed))
      == [([1, 9, 8], [9])]
  })
}

test "the wall as it is now stays ticked through a correction, and a move of another hold"
    with test_tabs {
  play(() => {
    (Event { ann, bo, .. }, id) = open_route()
    for hold in [2, 9] { move_hold(ann, id, hold) }
    tab = bo.open_tab("/routes/{id}/attempt")
    tab.type("Holds, in order", "1 9 8")
    tab.click(as_it_is_now)
    tab.type("Holds, in order", "1 2 9 8")
    move_hold(ann, id, 5)
    wait(15s)
    expect ticked(tab) == [as_it_is_now]
    tab.click("Post attempt")
    expect counted(ann, id) == [[1, 2, 9, 8]]
  })
}

test "the wall as it is now says nothing of a later move that the tester wasn't asked about"
    with test_tabs {
  play(() => {
    (Event { ann, bo, .. }, id) = open_route()
    for hold in [9, 7] { move_hold(ann, id, hold) }  // Bo climbs between the two.
    tab = bo.open_tab("/routes/{id}/attempt")
    for hold in [1, 9] { tab.click("Hold {hold}") }
    tab.click(as_it_is_now)
    for hold in [7, 8] { tab.click("Hold {hold}") }
    expect ticked(tab).is_empty()
    tab.click("Post attempt")
    expect tab.is_visible("Say when you climbed it.") and alerted(ann).is_empty()

    was_before = each(true, false)
    before = "Before hold 7 was moved, on Mar 1, 2027, 9:00 AM"
    tab.click(if was_before { before } else { as_it_is_now })
    tab.click("Post attempt")
    expect tab.address() == "/routes/{id}" and counted(ann, id).is_empty() == was_before
  })
}

test "an answer doesn't come back with a draft, or outlast one that's discarded" with test_tabs {
  play(() => {
    (Event { ann, bo, .. }, id) = open_route()
    move_hold(ann, id, 9)
    tab = bo.open_tab("/routes/{id}/attempt")
    tab.type("Holds, in order", "1 9 8")
    tab.click(as_it_is_now)
    tab.reload()
    expect tab.value("Holds, in order") == "1 9 8" and ticked(tab).is_empty()
    tab.click(as_it_is_now)
    tab.click("Discard")
    tab.type("Holds, in order", "1 9 7")
    expect ticked(tab).is_empty()
  })
}

// ## Against what really happened
// A tester has a few goes while the setter moves holds, and logs them all afterward. They answer
// truly, and only when they're asked. The test knows when each go was, which the form never does.

type Middle = two | five | nine

table number_of(hold: Middle) -> HoldNumber {
  :two  => 2
  :five => 5
  :nine => 9
}

// The tester may type the wrong holds at first, and the setter may move one before they're
// corrected.
data Go {
  middle: [Middle; 2],
  then_moved: Middle?,
  mistyped: [Middle; 2]?,
  moved_while_typing: Middle?,
}

fn through(middle: [Middle]) -> List<HoldNumber> { [1] + middle.map(number_of) + [8] }

// The choices are the wall as it is, and then each move of one of the holds, newest first.
fn true_choice(holds: [HoldNumber], moved_since: [HoldNumber]) -> Text {
  position = moved_since.count(hold => holds.has(hold)) + 1
  css(".when-climbed label:nth-of-type({position}) input")
}

// The tester answers for the holds in the question, and may not know that others have moved.
fn answer_if_asked(tab: BrowserTab, holds: [HoldNumber], moved_since: [HoldNumber]) -> Bool {
  if not tab.is_visible(css(".when-climbed")) { return false }
  tab.click(true_choice(holds, moved_since))
  true
}

test "the log has what really happened, for a tester who answers truly" (goes: [Go; 4])
    with test_tabs {
  set_time_limit(3m)
  play(() => {
    (Event { ann, bo, .. }, id) = open_route()
    var moved = List<HoldNumber>(), moves_before_go = List<Size>()
    for go in goes {
      moves_before_go.push(moved.size)
      if go.then_moved is some(hold) {
        move_hold(ann, id, number_of(hold))
        moved.push(number_of(hold))
      }
    }

    tab = bo.open_tab("/routes/{id}")
    for i, go in goes {
      tab.click("Post an attempt")
      var has_answered = false
      if go.mistyped is some(middle) {
        tab.type("Holds, in order", sequences.write(through(middle)))
        has_answered = answer_if_asked(tab, through(middle), moved[moves_before_go[i]..])
      }

      if go.moved_while_typing is some(hold) {
        move_hold(ann, id, number_of(hold))
        moved.push(number_of(hold))
        wait(15s)
      }

      holds = through(go.middle)
      post_by_form(tab, sequences.write(holds))
      is_asked = tab.is_visible("Say when you climbed it.")
      if is_asked or not has_answered { expect is_asked == moved.any(hold => holds.has(hold)) }
      if is_asked {
        tab.click(true_choice(holds, moved[moves_before_go[i]..]))
        tab.click("Post attempt")
      }

      tab.click("Dismiss")  // In a real browser, a pile of toasts would cover the form's button.

      var ended = List<(List<HoldNumber>, List<HoldNumber>)>()
      for posted in 0..=i {
        used = through(goes[posted].middle)
        changed = Set.of(moved[moves_before_go[posted]..].filter(hold => used.has(hold)))
        if not changed.is_empty() { ended.push((used, changed.keys().sorted())) }
      }

      findings = findings_for(ann, id)
      expect findings.out_of_date.reversed().map(it => (it.sequence, it.changed)) == ended
      expect methods_for(ann, id).sum(method => method.attempts.size) == i + 1 - ended.size
    }
  })
}
