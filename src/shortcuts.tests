import tasks
import test_tabs { css }
import server/scenarios { TestClient, kill, start }
import ../share/sequences { HoldNumber }
import ./main { play }
import ./board
import ./scenes {
  Event, alerted, answer_first, climb, findings_for, first_bypass, methods_for, move_hold,
  open_route, replan, withdraw,
}

with scenarios

test "an answered shortcut stays quiet through a repeat, a withdrawal, another move and a restart" {
  play(() => {
    (Event { ann, bo, .. }, id) = open_route()
    _ = climb(bo, id, "1 9 8")
    answer_first(ann, id, each(Verdict.to_fix, Verdict.allowed))
    withdraw(bo, id, "1 9 8")
    move_hold(ann, id, 4)
    kill()
    start([])
    for tester in [copy bo, copy ann] { _ = climb(tester, id, "1 9 8") }
    expect alerted(ann).is_empty()
  })
}

test "editing the plan leaves each shortcut its own answer, even while it isn't a shortcut" {
  play(() => {
    (event, id) = open_route()
    (ann, cy) = (event.ann, event.add("Cy", :setter))
    for sequence in ["1 4 8", "1 5 8", "1 6 8"] { _ = climb(event.bo, id, sequence) }
    answer_first(ann, id, :to_fix)
    answer_first(cy, id, :allowed)
    replan(ann, id, "1 2 3 4 5 6 7 8", [4])
    expect decisions(ann, id) == ["1 6 8 skips 4: none", "1 5 8 skips 4: allowed by Cy"]
    replan(cy, id, "1 9 8", [9])
    expect decisions(ann, id)
      == ["1 5 8 skips 9: none", "1 6 8 skips 9: none", "1 4 8 skips 9: to_fix by Ann"]
    expect alerted(ann) == [[9], [9]]
    replan(ann, id, "1 2 3 4 5 6 7 8", [6])
    expect decisions(ann, id) == ["1 4 8 skips 6: to_fix by Ann", "1 5 8 skips 6: allowed by Cy"]
  })
}

fn decisions(reader: TestClient, route_id: Str) -> List<Text> {
  findings_for(reader, route_id).bypasses.map(card => {
    SeenBypass { skipped, verdict, .. } = card.seen
    decision = verdict.map(it => "{it.name} by {card.answered_by else "nobody"}") else "none"
    "{sequences.write(card.methods[0].sequence)} skips {sequences.write(skipped)}: {decision}"
  })
}

test "only a setter answers, and not over another's answer that they haven't seen" {
  play(() => {
    (event, id) = open_route()
    cy = event.add("Cy", :setter)
    _ = climb(event.bo, id, "1 9 8")
    allowing = Server.shortcuts.answer(id, first_bypass(cy, id), :allowed)
    expect event.bo.send(allowing) fails e and e.kind is :forbidden
    answer_first(event.ann, id, :to_fix)
    expect cy.send(allowing) fails e and e.code == "changed_elsewhere"
  })
}

test "a setter answers shortcuts, and a reload puts those that still need work on top"
    with test_tabs {
  play(() => {
    (Event { ann, bo, .. }, id) = open_route()
    for sequence in ["1 5 6 8", "1 4 6 8", "1 4 5 8"] { _ = climb(bo, id, sequence) }
    tab = ann.open_tab("/routes/{id}")
    tab.click("Allow it: skips hold 4, by 1 5")
    tab.click("Mark to fix: skips hold 5, by 4 6")
    expect tab.texts(css("h3")) == ["Skips hold 4", "Skips hold 5", "Skips hold 6"]
    tab.reload()
    expect tab.texts(css("h3")) == ["Skips hold 6", "Skips hold 5", "Skips hold 4"]
    verdicts: List<Text> = ["Not answered yet", "Ann marked it to fix", "Ann allowed it"]
    tester = bo.open_tab("/routes/{id}")
    expect tab.texts(css(".status")) == verdicts and tester.texts(css(".status")) == verdicts
    expect tester.count(css(".decision button")) == 0
  })
}

test "a shortcut to fix stays when its attempt is withdrawn, until it's fixed or allowed"
    with test_tabs {
  play(() => {
    (Event { id: competition_id, ann, bo }, id) = open_route()
    for sequence in ["1 2 3 4 5 6 7 8", "1 9 8"] { _ = climb(bo, id, sequence) }
    answer_first(ann, id, :to_fix)
    withdraw(bo, id, "1 9 8")
    expect ann.send(Server.board.routes(competition_id))[0].status == :to_fix
    tab = ann.open_tab("/routes/{id}")
    expect tab.texts(css("h3")) == ["Skips holds 4, 5 and 6", "As planned"]
    expect tab.texts(css(".totals, .tally"))
      == ["1 method · No attempt on it counts now", "Topped", "Topped · 1 attempt"]

    if each(true, false) {
      move_hold(ann, id, 9)
    } else {
      tab.click("Allow it: skips holds 4, 5 and 6, by 1 9 8")
    }

    expect methods_for(ann, id).size == 1 and alerted(ann).is_empty()
    expect ann.send(Server.board.routes(competition_id))[0].status == :clear
  })
}
