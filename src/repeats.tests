// "I climbed this too" logs a repeat of a method.
import test_tabs { BrowserTab, css }
import server/scenarios { TestClient, becomes_true, wait }
import ./attempts
import ./board
import ./main { play }
import ./scenes {
  Event, alerted, already_known, answer_first, as_it_is_now, before_the_move, climb, doesnt_count,
  expect_the_draft, findings_for, is_asking, logged, methods_for, move_hold, open_route,
  post_by_form, repeat_button, watched, with_a_changed_method, with_a_draft,
}

with scenarios, test_tabs

const plan = "1 2 3 4 5 6 7 8"

test "a tester who has posted repeats another's shortcut, and no setter is told again" {
  play(() => {
    scene = watched()
    (event, id) = (scene.event, scene.id)
    _ = climb(event.bo, id, "1 2 3 9 7 8", "Easy")
    expect scene.told().size == 1
    tab = event.add("Di", :tester).open_tab("/routes/{id}")
    expect not tab.screen().contains("I climbed this too")
    tab.click("Post an attempt")
    post_by_form(tab, "1 2 3")
    expect tab.texts(css(".repeat")) == ["I climbed this too", "I climbed this too"]
    tab.click(repeat_button("1 2 3 9 7 8"))

    expect tab.address() == "/routes/{id}" and tab.is_visible(already_known)
    expect tab.texts(css(".bypass :is(.tester, .comment)")) == ["Bo", "Easy", "Di"]
    expect logged(event.ann, id) == ["1 2 3 9 7 8: Bo Easy, Di", "1 2 3: Di"]
    expect scene.told() == []
    expect event.ann.open_tab("/").texts(css("#alerts .repeats")) == ["· 1 repeat"]
    row = event.ann.send(Server.board.routes(event.id))[0]
    expect (row.attempts, row.methods) == (3, 2)
  })
}

test "a card stays open and a method stays drawn, though a repeat makes it the first" {
  play(() => {
    (Event { ann, bo, .. }, id) = open_route()
    for sequence in ["1 2 3 9 7 8", "1 3 9 7 8"] { _ = climb(bo, id, sequence) }
    answer_first(ann, id, :allowed)
    tab = bo.open_tab("/routes/{id}")
    for target in ["Show 1 more method", "Draw 1 3 9 7 8 on the wall", repeat_button("1 3 9 7 8")] {
      tab.click(target)
    }

    expect tab.texts(css(".totals, .bypass .status"))
      == ["2 methods · 3 attempts", "Ann allowed it"]
    expect tab.name_of(css(".methods > li:first-child .repeat")) == repeat_button("1 3 9 7 8")
    expect tab.is_visible(repeat_button("1 2 3 9 7 8"))
      and tab.is_focused(repeat_button("1 3 9 7 8"))
    expect tab.name_of(css("[aria-pressed=true]")) == "Draw 1 3 9 7 8 on the wall"
    expect alerted(ann).is_empty()
  })
}

test "a setter repeats a fall, and only she can withdraw that" {
  play(() => {
    (Event { ann, bo, .. }, id) = open_route()
    _ = climb(bo, id, "1 2 3 3 4")
    tab = ann.open_tab("/routes/{id}")
    tab.click(repeat_button("1 2 3 3 4"))
    expect tab.texts(css(".tally, .tester")) == ["Ended on hold 4 · 2 attempts", "Bo", "Ann"]
    hers = methods_for(bo, id)[0].attempts[1]
    expect bo.send(Server.attempts.withdraw(id, hers.id)) fails e and e.kind is :forbidden
    for target in ["Withdraw", "Yes, withdraw it"] { tab.click(target) }
    expect logged(ann, id) == ["1 2 3 3 4: Bo"]
  })
}

test "a second press adds nothing until the reply has come, whatever the network does" {
  play(() => {
    (Event { bo, .. }, id) = open_route()
    _ = climb(bo, id, plan)
    tab = bo.open_tab("/routes/{id}")
    tab.set_network(each(:lost_request(2), :lost_reply(2), :late_request(5s), :late_reply(5s)))
    tab.click(repeat_button(plan))
    wait(1s)
    expect tab.attribute(repeat_button(plan), "aria-busy") == "true"
    tab.click(repeat_button(plan))
    wait(45s)
    expect logged(bo, id) == ["{plan}: Bo, Bo"]
    tab.click(repeat_button(plan))
    expect logged(bo, id) == ["{plan}: Bo, Bo, Bo"]
  })
}

test "the button isn't dimmed while no repeat is being sent" {
  play(() => {
    (Event { bo, .. }, id) = open_route()
    _ = climb(bo, id, plan)
    tab = bo.open_tab("/routes/{id}")
    wait(5s)
    expect tab.attribute(repeat_button(plan), "aria-busy") is none  // Even "false" gets dimmed.
  })
}

test "a double click adds one attempt, even if the reply comes between its halves" {
  play(() => {
    (Event { bo, .. }, id) = open_route()
    _ = climb(bo, id, plan)
    bo.open_tab("/routes/{id}").double_click(repeat_button(plan))
    expect logged(bo, id) == ["{plan}: Bo, Bo"]
  })
}

test "closing a card doesn't let a second press through, and another method's is its own repeat" {
  play(() => {
    (Event { bo, .. }, id) = open_route()
    for sequence in ["3 9 7 8", "1 3 9 7 8"] { _ = climb(bo, id, sequence) }
    tab = bo.open_tab("/routes/{id}")
    tab.set_network(:lost_reply(50))
    for _ in 0..3 {
      for target in [
        "Show 1 more method",
        repeat_button("1 3 9 7 8"),
        "Show only the first method",
      ] {
        tab.click(target)
        wait(1s)
      }
    }

    tab.click(repeat_button("3 9 7 8"))
    tab.set_network(:ok)
    wait(45s)
    expect logged(bo, id) == ["3 9 7 8: Bo, Bo", "1 3 9 7 8: Bo, Bo"]
  })
}

test "people who press at the same time each add their own attempt" {
  play(() => {
    (Event { ann, bo, .. }, id) = open_route()
    _ = climb(bo, id, plan)
    tabs = [ann.open_tab("/routes/{id}"), bo.open_tab("/routes/{id}")]
    for tab in tabs { tab.set_network(:lost_request(1)) }
    for tab in tabs { tab.click(repeat_button(plan)) }
    expect becomes_true(15s, () => tabs.all(tab => tab.is_visible(already_known)))
    expect methods_for(ann, id)[0].attempts.map(it => it.tester).sorted() == ["Ann", "Bo", "Bo"]
  })
}

test "a repeat neither sends nor disturbs an unsent attempt" {
  play(() => {
    (Event { bo, .. }, id) = open_route()
    _ = climb(bo, id, plan)
    tab = with_a_draft(bo, id)
    tab.set_network(each(:ok, :lost_reply(1)))
    tab.click(repeat_button(plan))
    wait(15s)
    expect logged(bo, id) == ["{plan}: Bo, Bo"]
    if each(true, false) { tab.reload() }
    expect_the_draft(tab)
  })
}

test "an unsent attempt on the same holds isn't taken to be sent by a repeat" {
  play(() => {
    (Event { bo, .. }, id) = open_route()
    _ = climb(bo, id, plan)
    tab = bo.open_tab("/routes/{id}/attempt")
    tab.type("Holds, in order", plan)
    if each(true, false) {
      tab.set_network(:offline)
      tab.click("Post attempt")
      wait(1m)
      tab.set_network(:ok)
      wait(1m)
    }

    for target in [Text("Slab"), repeat_button(plan), "Post an attempt"] { tab.click(target) }
    expect tab.value("Holds, in order") == plan and logged(bo, id) == ["{plan}: Bo, Bo"]
  })
}

// Loses every request, or every reply, from this press until the page gives up on it.
fn press_in_vain(tab: BrowserTab, target: Str, is_saved: Bool) {
  tab.set_network(if is_saved { :lost_reply(5000) } else { :lost_request(5000) })
  tab.click(target)
  wait(1m)
  expect tab.screen().contains("This may or may not have been saved")
  tab.set_network(:ok)
}

// Bo has posted the plan, and can't tell whether the form has posted it again. He then repeats it.
fn repeat_after_the_form(is_saved: Bool) -> (BrowserTab, TestClient, Text) {
  (Event { bo, .. }, id) = open_route()
  _ = climb(bo, id, plan)
  tab = bo.open_tab("/routes/{id}/attempt")
  tab.type("Holds, in order", plan)
  press_in_vain(tab, "Post attempt", is_saved)
  for target in [Text("Slab"), repeat_button(plan)] { tab.click(target) }
  expect tab.is_visible(already_known) and not tab.screen().contains("earlier try")
  (tab, bo, id)
}

test "a repeat is an attempt of its own, though the form's reply was lost on the same holds" {
  play(() => {
    (_, bo, id) = repeat_after_the_form(true)
    expect logged(bo, id) == ["{plan}: Bo, Bo, Bo"]
  })
}

test "an attempt whose request was lost comes back to be sent, after a repeat of its holds" {
  play(() => {
    (tab, bo, id) = repeat_after_the_form(false)
    expect logged(bo, id) == ["{plan}: Bo, Bo"]
    tab.click("Post an attempt")
    expect tab.value("Holds, in order") == plan
    expect tab.is_visible("This wasn't saved. Please send it again.")
    tab.click("Post attempt")
    expect logged(bo, id) == ["{plan}: Bo, Bo, Bo"]
  })
}

test "a repeat that may not have been saved is saved once if it's pressed again" {
  play(() => {
    (Event { bo, .. }, id) = open_route()
    _ = climb(bo, id, plan)
    tab = bo.open_tab("/routes/{id}")
    press_in_vain(tab, repeat_button(plan), each(true, false))
    tab.click(repeat_button(plan))
    expect logged(bo, id) == ["{plan}: Bo, Bo"]
  })
}

type Fate = saved | request_lost | reply_lost

fn press_with(tab: BrowserTab, target: Str, fate: Fate) {
  if fate == :saved { tab.click(target) } else { press_in_vain(tab, target, fate == :reply_lost) }
}

// Returns what the form then has, and what it says of their attempt.
fn form_afterwards(tab: BrowserTab, route_id: Str) -> List<Text> {
  tab.visit("/routes/{route_id}/attempt")
  wait(15s)
  [tab.value("Holds, in order"), tab.value("Comment")] + tab.texts(css("main"))
}

test "whatever becomes of either, the form's attempt fares as it would with no repeat" {
  set_time_limit(3m)
  play(() => {
    (event, id) = open_route()
    di = event.add("Di", :tester)
    (of_form, of_repeat, comment) = (each(Fate.all), each(Fate.all), each("", "Easy"))
    is_repeat_first = each(true, false)

    // Bo and Di do just the same, except that only Bo presses "I climbed this too".
    var forms = List<List<Text>>()
    for presses in [true, false] {
      client = if presses { event.bo } else { di }
      _ = climb(client, id, plan)
      tab = client.open_tab("/routes/{id}")
      if presses and is_repeat_first { press_with(tab, repeat_button(plan), of_repeat) }
      tab.click("Post an attempt")
      tab.type("Holds, in order", plan)
      tab.type("Comment", comment)
      press_with(tab, "Post attempt", of_form)
      if of_form != :saved { tab.click("Slab") }
      if presses and not is_repeat_first { press_with(tab, repeat_button(plan), of_repeat) }
      forms.push(form_afterwards(tab, id))
    }

    expect forms[0] == forms[1]
    testers = methods_for(di, id)[0].attempts.map(it => it.tester)
    expect testers.count(it => it == "Di") == if of_form == :request_lost { 1 } else { 2 }
    expect testers.count(it => it == "Bo") - testers.count(it => it == "Di")
      == if of_repeat == :request_lost { 0 } else { 1 }
  })
}

test "a repeat is refused when the log is full" {
  set_time_limit(3m)
  play(() => {
    (Event { ann, bo, .. }, id) = open_route()
    _ = climb(bo, id, plan)
    for _ in 1..1_000 { _ = ann.send(Server.attempts.post(id, 0, "1 2", "")) }
    saved = scenarios.stored_rows("attempts")
    tab = with_a_draft(bo, id)
    tab.click(repeat_button(plan))
    expect tab.is_visible("This route's log is full, with 1,000 attempts.")
    expect scenarios.stored_rows("attempts") == saved and tab.count(css(".toast")) == 0
    expect_the_draft(tab)
  })
}

// ## Changed holds

const say_when = "Say when you climbed it."

test "a repeat on a changed hold waits until the tester says when they climbed" {
  play(() => {
    (Event { bo, .. }, id) = with_a_changed_method()
    tab = with_a_draft(bo, id)
    for target in [repeat_button("1 9 8"), "Post attempt"] { tab.click(target) }
    expect tab.is_visible(say_when) and tab.texts(css("dialog .step-changed")) == ["9"]
    expect logged(bo, id) == ["1 9 8: Ann", "1 2: Bo"]

    was_before = each(true, false)
    tab.click(if was_before { before_the_move } else { as_it_is_now })
    tab.click("Post attempt")
    expect tab.is_visible(if was_before { doesnt_count("hold 9") } else { already_known })
    expect logged(bo, id)[0] == if was_before { "1 9 8: Ann" } else { "1 9 8: Ann, Bo" }
    expect findings_for(bo, id).out_of_date.size == if was_before { 1 } else { 0 }
    expect tab.address() == "/routes/{id}" and tab.is_focused(repeat_button("1 9 8"))
    expect_the_draft(tab)
  })
}

test "each press asks afresh, and one on unchanged or added holds doesn't ask" {
  play(() => {
    (Event { ann, bo, .. }, id) = with_a_changed_method()
    move_hold(ann, id, 10)
    _ = climb(ann, id, "1 10")
    tab = bo.open_tab("/routes/{id}")
    is_posted = each(true, false)
    for target in [repeat_button("1 9 8"), as_it_is_now] { tab.click(target) }
    tab.click(if is_posted { "Post attempt" } else { "Cancel" })
    wait(10s)
    for target in [repeat_button("1 9 8"), "Post attempt"] { tab.click(target) }
    expect tab.is_visible(say_when)
    for target in [Text("Cancel"), repeat_button("1 2"), repeat_button("1 10")] {
      tab.click(target)
    }

    first = if is_posted { "1 9 8: Ann, Bo" } else { "1 9 8: Ann" }
    expect logged(bo, id) == [first, "1 2: Bo, Bo", "1 10: Ann, Bo"]
  })
}

test "the question outlasts its method, but its answer doesn't outlast another move" {
  play(() => {
    (Event { ann, bo, .. }, id) = with_a_changed_method()
    tab = bo.open_tab("/routes/{id}")
    for target in [repeat_button("1 9 8"), as_it_is_now] { tab.click(target) }
    move_hold(ann, id, 8)
    wait(15s)
    tab.click("Post attempt")
    expect tab.is_visible(say_when)
    tab.click("Before hold 8 was moved, on Mar 1, 2027, 9:00 AM")
    tab.click("Post attempt")
    expect tab.is_visible(doesnt_count("hold 8")) and logged(bo, id) == ["1 2: Bo"]
  })
}

test "a press isn't asked about while the same repeat is being sent" {
  play(() => {
    (Event { bo, .. }, id) = with_a_changed_method()
    tab = bo.open_tab("/routes/{id}")
    tab.set_network(:lost_reply(3))
    for target in [repeat_button("1 9 8"), as_it_is_now, "Post attempt"] { tab.click(target) }
    wait(1s)
    tab.click(repeat_button("1 9 8"))
    expect not is_asking(tab)
    wait(45s)
    expect logged(bo, id)[0] == "1 9 8: Ann, Bo"
  })
}

test "a repeat from a screen that hasn't heard of a move doesn't count, and the tester is told" {
  play(() => {
    (Event { ann, bo, .. }, id) = open_route()
    _ = climb(bo, id, "1 2 3 9 7 8")
    tab = bo.open_tab("/routes/{id}")
    tab.set_network(:offline)
    move_hold(ann, id, 9)
    tab.click(repeat_button("1 2 3 9 7 8"))
    tab.set_network(:ok)
    expect becomes_true(30s, () => tab.is_visible(doesnt_count("hold 9")))
    expect logged(bo, id) == [] and alerted(ann).is_empty()
    expect tab.is_visible("2 attempts no longer count")
  })
}

test "a method to fix with no attempt left can be repeated, unless a hold of it is gone" {
  play(() => {
    (Event { ann, bo, .. }, id) = open_route()
    _ = climb(bo, id, "9 1 3 7 8")
    answer_first(ann, id, :to_fix)
    is_gone = each(true, false)
    if is_gone { move_hold(ann, id, 9, to: none) } else { move_hold(ann, id, 9) }
    tab = bo.open_tab("/routes/{id}")
    for target in [repeat_button("9 1 3 7 8"), as_it_is_now, "Post attempt"] { tab.click(target) }
    expect tab.is_visible(
      if is_gone { "Hold 9 isn't on the wall." } else { "Posted. That's a new method." }
    )
    expect logged(bo, id) == [if is_gone { "9 1 3 7 8: " } else { "9 1 3 7 8: Bo" }]
    expect alerted(ann).is_empty()
  })
}
