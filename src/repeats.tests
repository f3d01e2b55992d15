// "I climbed this too" logs a repeat of a method.
import test_tabs { BrowserTab, css }
import server/scenarios { TestClient, becomes_true, wait }
import ../share/sequences
import ./allowances { watched }
import ./attempts { climb, methods_for, open_route }
import ./board
import ./crew { Event }
import ./main { play }
import ./route_page { post_by_form }
import ./shortcuts { alerted, answer_first }

with scenarios, test_tabs

const plan = "1 2 3 4 5 6 7 8"
const already_known = "Posted. That method was already known."

fn button(sequence: Str) -> Text { "I climbed this too: {sequence}" }

// Each method in the page's order, with who climbed it and any comments.
fn logged(reader: TestClient, route_id: Str) -> List<Text> {
  methods_for(reader, route_id).map(method => {
    testers = method.attempts.map(it => Text("{it.tester} {it.comment}".trim()))
    "{sequences.write(method.sequence)}: {testers.join(", ")}"
  })
}

test "a tester who has posted repeats another's shortcut, and no setter is told again" {
  play(() => {
    scene = watched()
    (event, id) = (scene.event, scene.id)
    _ = climb(event.bo, id, "1 2 3 9 7 8", "Easy")
    expect scene.told().size == 1
    tab = event.add("Di", :tester).open_tab("/routes/{id}")
    expect not tab.screen().contains("I climbed this too")
    tab.click("Post an attempt")
    post_by_form(tab, "1 2 3")
    expect tab.texts(css(".repeat")) == ["I climbed this too", "I climbed this too"]
    tab.click(button("1 2 3 9 7 8"))

    expect tab.address() == "/routes/{id}" and tab.is_visible(already_known)
    expect tab.texts(css(".bypass :is(.tester, .comment)")) == ["Bo", "Easy", "Di"]
    expect logged(event.ann, id) == ["1 2 3 9 7 8: Bo Easy, Di", "1 2 3: Di"]
    expect scene.told() == []
    expect event.ann.open_tab("/").texts(css("#alerts .repeats")) == ["· 1 repeat"]
    row = event.ann.send(Server.board.routes(event.id))[0]
    expect (row.attempts, row.methods) == (3, 2)
  })
}

test "a card stays open and a method stays drawn, though a repeat makes it the first" {
  play(() => {
    (Event { ann, bo, .. }, id) = open_route()
    for sequence in ["1 2 3 9 7 8", "1 3 9 7 8"] { _ = climb(bo, id, sequence) }
    answer_first(ann, id, :allowed)
    tab = bo.open_tab("/routes/{id}")
    for target in ["Show 1 more method", "Draw 1 3 9 7 8 on the wall", button("1 3 9 7 8")] {
      tab.click(target)
    }

    expect tab.texts(css(".totals, .bypass .status"))
      == ["2 methods · 3 attempts", "Ann allowed it"]
    expect tab.name_of(css(".methods > li:first-child .repeat")) == button("1 3 9 7 8")
    expect tab.is_visible(button("1 2 3 9 7 8")) and tab.is_focused(button("1 3 9 7 8"))
    expect tab.name_of(css("[aria-pressed=true]")) == "Draw 1 3 9 7 8 on the wall"
    expect alerted(ann).is_empty()
  })
}

test "a setter repeats a fall, and only she can withdraw that" {
  play(() => {
    (Event { ann, bo, .. }, id) = open_route()
    _ = climb(bo, id, "1 2 3 3 4")
    tab = ann.open_tab("/routes/{id}")
    tab.click(button("1 2 3 3 4"))
    expect tab.texts(css(".tally, .tester")) == ["Ended on hold 4 · 2 attempts", "Bo", "Ann"]
    hers = methods_for(bo, id)[0].attempts[1]
    expect bo.send(Server.attempts.withdraw(id, hers.id)) fails e and e.kind is :forbidden
    for target in ["Withdraw", "Yes, withdraw it"] { tab.click(target) }
    expect logged(ann, id) == ["1 2 3 3 4: Bo"]
  })
}

test "a second press adds nothing until the reply has come, whatever the network does" {
  play(() => {
    (Event { bo, .. }, id) = open_route()
    _ = climb(bo, id, plan)
    tab = bo.open_tab("/routes/{id}")
    tab.set_network(each(:lost_request(2), :lost_reply(2), :late_request(5s), :late_reply(5s)))
    tab.click(button(plan))
    wait(1s)
    expect tab.attribute(button(plan), "aria-busy") == "true"
    tab.click(button(plan))
    wait(45s)
    expect logged(bo, id) == ["{plan}: Bo, Bo"]
    tab.click(button(plan))
    expect logged(bo, id) == ["{plan}: Bo, Bo, Bo"]
  })
}

test "a double click adds one attempt, even if the reply comes between its halves" {
  play(() => {
    (Event { bo, .. }, id) = open_route()
    _ = climb(bo, id, plan)
    bo.open_tab("/routes/{id}").double_click(button(plan))
    expect logged(bo, id) == ["{plan}: Bo, Bo"]
  })
}

test "closing a card doesn't let a second press through, and another method's is its own repeat" {
  play(() => {
    (Event { bo, .. }, id) = open_route()
    for sequence in ["3 9 7 8", "1 3 9 7 8"] { _ = climb(bo, id, sequence) }
    tab = bo.open_tab("/routes/{id}")
    tab.set_network(:lost_reply(50))
    for _ in 0..3 {
      for target in ["Show 1 more method", button("1 3 9 7 8"), "Show only the first method"] {
        tab.click(target)
        wait(1s)
      }
    }

    tab.click(button("3 9 7 8"))
    tab.set_network(:ok)
    wait(45s)
    expect logged(bo, id) == ["3 9 7 8: Bo, Bo", "1 3 9 7 8: Bo, Bo"]
  })
}

test "people who press at the same time each add their own attempt" {
  play(() => {
    (Event { ann, bo, .. }, id) = open_route()
    _ = climb(bo, id, plan)
    tabs = [ann.open_tab("/routes/{id}"), bo.open_tab("/routes/{id}")]
    for tab in tabs { tab.set_network(:lost_request(1)) }
    for tab in tabs { tab.click(button(plan)) }
    expect becomes_true(15s, () => tabs.all(tab => tab.is_visible(already_known)))
    expect methods_for(ann, id)[0].attempts.map(it => it.tester).sorted() == ["Ann", "Bo", "Bo"]
  })
}

// Bo leaves an attempt unsent, and opens the route's page in a new tab.
fn with_a_draft(bo: TestClient, route_id: Str) -> BrowserTab {
  form = bo.open_tab("/routes/{route_id}/attempt")
  form.type("Holds, in order", "1 2 9")
  form.type("Comment", "Slipped")
  form.close()
  bo.open_tab("/routes/{route_id}")
}

fn expect_the_draft(tab: BrowserTab) {
  tab.click("Post an attempt")
  expect tab.value("Holds, in order") == "1 2 9" and tab.value("Comment") == "Slipped"
}

test "a repeat neither sends nor disturbs an unsent attempt" {
  play(() => {
    (Event { bo, .. }, id) = open_route()
    _ = climb(bo, id, plan)
    tab = with_a_draft(bo, id)
    tab.set_network(each(:ok, :lost_reply(1)))
    tab.click(button(plan))
    wait(15s)
    expect logged(bo, id) == ["{plan}: Bo, Bo"]
    if each(true, false) { tab.reload() }
    expect_the_draft(tab)
  })
}

test "a repeat is refused when the log is full" {
  set_time_limit(3m)
  play(() => {
    (Event { ann, bo, .. }, id) = open_route()
    _ = climb(bo, id, plan)
    for _ in 1..1_000 { _ = ann.send(Server.attempts.post(id, 0, "1 2", "")) }
    saved = scenarios.stored_rows("attempts")
    tab = with_a_draft(bo, id)
    tab.click(button(plan))
    expect tab.is_visible("This route's log is full, with 1,000 attempts.")
    expect scenarios.stored_rows("attempts") == saved and tab.count(css(".toast")) == 0
    expect_the_draft(tab)
  })
}
