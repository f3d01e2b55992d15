import tasks
import test_tabs { css }
import server/scenarios { TestClient, kill, start }
import ../share/sequences { HoldNumber }
import ./attempts
import ./main { play }
import ./board
import ./scenes {
  Event, alerted, alerts_for, answer_first, climb, findings_for, first_bypass, methods_for,
  move_hold, open_route, replan, withdraw,
}

with scenarios

test "each shortcut alerts every setter once, newest first, and alerts no tester" {
  play(() => {
    (event, id) = open_route()
    cy = event.add("Cy", :setter)
    for sequence in ["1 9 8", "1 2 3", "1 4 5 6 8", "1 4 6 8", "1 9 8"] {
      _ = climb(event.bo, id, sequence)
    }

    expect alerted(event.ann) == [[5], [4, 5, 6]] and alerted(cy) == alerted(event.ann)
    expect alerted(event.bo).is_empty()
  })
}

test "testers who find the same bypass at the same time raise one alert" {
  play(() => {
    (event, id) = open_route()
    testers = ["Cy", "Di", "Ed", "Flo"].map(name => event.add(name, :tester))
    climbs = ["1 9 8", "1 9 8", "1 9 8", "2 1 9 8"]
    simulate(only: [], () => {
      outcomes =
        tasks.map_index(4, i => testers[i].send(Server.attempts.post(id, 0, climbs[i], "")))
      expect outcomes.count(outcome => outcome is :new_method) == 2
      expect alerts_for(event.ann).map(it => it.attempt_count) == [4]
    })
  })
}

test "an answered shortcut stays quiet through a repeat, a withdrawal, another move and a restart" {
  play(() => {
    (Event { ann, bo, .. }, id) = open_route()
    _ = climb(bo, id, "1 9 8")
    answer_first(ann, id, each(Verdict.to_fix, Verdict.allowed))
    withdraw(bo, id, "1 9 8")
    move_hold(ann, id, 4)
    kill()
    start([])
    for tester in [copy bo, copy ann] { _ = climb(tester, id, "1 9 8") }
    expect alerted(ann).is_empty()
  })
}

test "editing the plan leaves each shortcut its own answer, even while it isn't a shortcut" {
  play(() => {
    (event, id) = open_route()
    (ann, cy) = (event.ann, event.add("Cy", :setter))
    for sequence in ["1 4 8", "1 5 8", "1 6 8"] { _ = climb(event.bo, id, sequence) }
    answer_first(ann, id, :to_fix)
    answer_first(cy, id, :allowed)
    replan(ann, id, "1 2 3 4 5 6 7 8", [4])
    expect decisions(ann, id) == ["1 6 8 skips 4: none", "1 5 8 skips 4: allowed by Cy"]
    replan(cy, id, "1 9 8", [9])
    expect decisions(ann, id)
      == ["1 5 8 skips 9: none", "1 6 8 skips 9: none", "1 4 8 skips 9: to_fix by Ann"]
    expect alerted(ann) == [[9], [9]]
    replan(ann, id, "1 2 3 4 5 6 7 8", [6])
    expect decisions(ann, id) == ["1 4 8 skips 6: to_fix by Ann", "1 5 8 skips 6: allowed by Cy"]
  })
}

fn decisions(reader: TestClient, route_id: Str) -> List<Text> {
  findings_for(reader, route_id).bypasses.map(card => {
    SeenBypass { skipped, verdict, .. } = card.seen
    decision = verdict.map(it => "{it.name} by {card.answered_by else "nobody"}") else "none"
    "{sequences.write(card.methods[0].sequence)} skips {sequences.write(skipped)}: {decision}"
  })
}

test "a shortcut that still works after its hold has moved raises one new alert" {
  play(() => {
    (Event { ann, bo, .. }, id) = open_route()
    _ = climb(bo, id, "1 9 8")
    seen_before = first_bypass(ann, id)
    move_hold(ann, id, 9)
    _ = bo.send(Server.attempts.post(id, 0, "1 9 8", "From an old screen"))
    expect alerted(ann).is_empty()
    allowing = Server.shortcuts.answer(id, seen_before, :allowed)
    expect ann.send(allowing) fails e and e.message.starts_with("That's no longer a shortcut.")

    for _ in 0..2 { _ = climb(bo, id, "1 9 8") }
    expect ann.send(allowing) fails e and e.code == "changed_elsewhere"
    expect alerts_for(ann).map(it => it.attempt_count) == [2]
  })
}

test "only a setter answers, and not over another's answer that they haven't seen" {
  play(() => {
    (event, id) = open_route()
    cy = event.add("Cy", :setter)
    _ = climb(event.bo, id, "1 9 8")
    allowing = Server.shortcuts.answer(id, first_bypass(cy, id), :allowed)
    expect event.bo.send(allowing) fails e and e.kind is :forbidden
    answer_first(event.ann, id, :to_fix)
    expect cy.send(allowing) fails e and e.code == "changed_elsewhere"
  })
}

test "a setter answers shortcuts, and a reload puts those that still need work on top"
    with test_tabs {
  play(() => {
    (Event { ann, bo, .. }, id) = open_route()
    for sequence in ["1 5 6 8", "1 4 6 8", "1 4 5 8"] { _ = climb(bo, id, sequence) }
    tab = ann.open_tab("/routes/{id}")
    tab.click("Allow it: skips hold 4, by 1 5")
    tab.click("Mark to fix: skips hold 5, by 4 6")
    expect tab.texts(css("h3")) == ["Skips hold 4", "Skips hold 5", "Skips hold 6"]
    tab.reload()
    expect tab.texts(css("h3")) == ["Skips hold 6", "Skips hold 5", "Skips hold 4"]
    verdicts: List<Text> = ["Not answered yet", "Ann marked it to fix", "Ann allowed it"]
    tester = bo.open_tab("/routes/{id}")
    expect tab.texts(css(".status")) == verdicts and tester.texts(css(".status")) == verdicts
    expect tester.count(css(".decision button")) == 0
  })
}

test "a shortcut to fix stays when its attempt is withdrawn, until it's fixed or allowed"
    with test_tabs {
  play(() => {
    (Event { id: competition_id, ann, bo }, id) = open_route()
    for sequence in ["1 2 3 4 5 6 7 8", "1 9 8"] { _ = climb(bo, id, sequence) }
    answer_first(ann, id, :to_fix)
    withdraw(bo, id, "1 9 8")
    expect ann.send(Server.board.routes(competition_id))[0].status == :to_fix
    tab = ann.open_tab("/routes/{id}")
    expect tab.texts(css("h3")) == ["Skips holds 4, 5 and 6", "As planned"]
    expect tab.texts(css(".totals, .tally"))
      == ["1 method · No attempt on it counts now", "Topped", "Topped · 1 attempt"]

    if each(true, false) {
      move_hold(ann, id, 9)
    } else {
      tab.click("Allow it: skips holds 4, 5 and 6, by 1 9 8")
    }

    expect methods_for(ann, id).size == 1 and alerted(ann).is_empty()
    expect ann.send(Server.board.routes(competition_id))[0].status == :clear
  })
}

// ## Against a plain model
// The model has no versions. It counts how often each hold has moved, and an attempt remembers
// those counts as its tester's screen had them. These stories dwell on moves and repeats, and those
// in model.tests have every other kind of step too.

const beta: List<List<HoldNumber>> = [
  [1, 9, 8],
  [1, 2, 8],
  [1, 2, 4, 5, 8],
  [1, 2, 3],
  [1, 4, 5, 6, 8],
]

const skipped_by_beta: List<List<HoldNumber>> = [[4, 5, 6], [4, 5, 6], [6], [], []]
const crossing_of_beta: List<List<HoldNumber>> = [[1, 9, 8], [2, 8], [5, 8], [], []]
const movable: List<HoldNumber> = [2, 4, 9]

type BetaIndex = Int where 0 <= it <= 4
type MovableIndex = Int where 0 <= it <= 2
type Happening = post(BetaIndex) | move(MovableIndex) | refresh_screen | answer_newest

// A sequence, and how often each of its holds had moved.
type Climb = (BetaIndex, List<Int>)

fn climb_with(moves: Map<HoldNumber, Int>, index: BetaIndex) -> Climb {
  (index, beta[index].map(hold => moves.get(hold) else 0))
}

// The same, for just the holds of its crossing, which are all that an answer depends on.
fn crossing_with(moves: Map<HoldNumber, Int>, index: BetaIndex) -> Climb {
  (index, crossing_of_beta[index].map(hold => moves.get(hold) else 0))
}

test "alerts and counts match a plain model, whatever order things happen in" (
  story: [Happening; 14],
) {
  set_time_limit(3m)
  play(() => {
    (Event { ann, bo, .. }, id) = open_route()
    var moves = Map<HoldNumber, Int>(), on_screen = Map<HoldNumber, Int>()
    var posted = List<Climb>(), answered = Set<Climb>(), open = List<Climb>()
    for happening in story {
      match happening {
        :post(index) => {
          version = on_screen.values().sum()
          _ = bo.send(Server.attempts.post(id, version, sequences.write(beta[index]), ""))
          posted.push(climb_with(on_screen, index))
        }
        :move(index) => {
          move_hold(ann, id, movable[index])
          moves.get_or_insert(movable[index], 0) += 1
        }
        :refresh_screen => on_screen = copy moves
        :answer_newest => {
          bypass = alerts_for(ann).first()?.bypass else continue
          ann.send(Server.shortcuts.answer(id, Seen.of(bypass), :to_fix))
          answered.add(crossing_with(moves, open[0].0))
        }
      }

      current = posted.filter(it => it == climb_with(moves, it.0))
      open = Set.of(current)
        .keys()
        .reversed()
        .filter(
          it => not skipped_by_beta[it.0].is_empty()
            and not answered.has(crossing_with(moves, it.0))
        )
      shown = alerts_for(ann).map(it => (sequences.write(it.sequence), it.attempt_count))
      expect shown
        == open.map(it => (sequences.write(beta[it.0]), current.count(other => other == it)))
      expect alerted(ann) == open.map(it => skipped_by_beta[it.0])
      expect findings_for(ann, id).out_of_date.size == posted.size - current.size
    }
  })
}
