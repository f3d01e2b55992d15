// Which alerts there are, and who gets them. toasts.tests has how a setter is told of one.
import calls { Seen }
import tasks
import test_tabs { css }
import server/scenarios
import ../share/sequences { HoldNumber }
import ./attempts
import ./competitions { CompetitionDetails }
import ./crew
import ./main { play }
import ./scenes {
  Event, alerted, alerts_for, climb, findings_for, first_bypass, move_hold, open_route, position_of,
  set_route,
}
import ./shortcuts

with scenarios

test "each shortcut alerts every setter once, newest first, and alerts no tester" {
  play(() => {
    (event, id) = open_route()
    cy = event.add("Cy", :setter)
    for sequence in ["1 9 8", "1 2 3", "1 4 5 6 8", "1 4 6 8", "1 9 8"] {
      _ = climb(event.bo, id, sequence)
    }

    expect alerted(event.ann) == [[5], [4, 5, 6]] and alerted(cy) == alerted(event.ann)
    expect alerted(event.bo).is_empty()
  })
}

test "testers who find the same bypass at the same time raise one alert" {
  play(() => {
    (event, id) = open_route()
    testers = ["Cy", "Di", "Ed", "Flo"].map(name => event.add(name, :tester))
    climbs = ["1 9 8", "1 9 8", "1 9 8", "2 1 9 8"]
    simulate(only: [], () => {
      outcomes =
        tasks.map_index(4, i => testers[i].send(Server.attempts.post(id, 0, climbs[i], "")))
      expect outcomes.count(outcome => outcome is :new_method) == 2
      expect alerts_for(event.ann).map(it => it.attempt_count) == [4]
    })
  })
}

test "a shortcut that still works after its hold has moved raises one new alert" {
  play(() => {
    (Event { ann, bo, .. }, id) = open_route()
    _ = climb(bo, id, "1 9 8")
    seen_before = first_bypass(ann, id)
    move_hold(ann, id, 9)
    _ = bo.send(Server.attempts.post(id, 0, "1 9 8", "From an old screen"))
    expect alerted(ann).is_empty()
    allowing = Server.shortcuts.answer(id, seen_before, :allowed)
    expect ann.send(allowing) fails e and e.message.starts_with("That's no longer a shortcut.")

    for _ in 0..2 { _ = climb(bo, id, "1 9 8") }
    expect ann.send(allowing) fails e and e.code == "changed_elsewhere"
    expect alerts_for(ann).map(it => it.attempt_count) == [2]
  })
}

test "a competition's page has only its own alerts, which go with the setter's role"
    with test_tabs {
  play(() => {
    (event, id) = open_route()
    cy = event.add("Cy", :setter)
    _ = climb(event.bo, id, "1 9 8")
    cup = cy.send(Server.competitions.start(CompetitionDetails { name: "Cup", date: none }))

    _ = climb(cy, set_route(cy, cup, "Roof"), "1 4 8")
    expect cy.open_tab("/").texts(css("#alerts strong")) == ["Roof", "Slab"]
    expect cy.open_tab("/competitions/{cup}").texts(css("#alerts strong")) == ["Roof"]
    position = position_of(event.ann, event.id, "Cy")
    event.ann.send(
      each(
        Server.crew.remove(event.id, position),
        Server.crew.set_role(event.id, position, :tester),
      )
    )
    expect alerted(cy) == [[5, 6]]
  })
}

// ## Against a plain model
// The model has no versions. It counts how often each hold has moved, and an attempt remembers
// those counts as its tester's screen had them. These stories dwell on moves and repeats, and those
// in model.tests have every other kind of step too.

const beta: List<List<HoldNumber>> = [
  [1, 9, 8],
  [1, 2, 8],
  [1, 2, 4, 5, 8],
  [1, 2, 3],
  [1, 4, 5, 6, 8],
]

const skipped_by_beta: List<List<HoldNumber>> = [[4, 5, 6], [4, 5, 6], [6], [], []]
const crossing_of_beta: List<List<HoldNumber>> = [[1, 9, 8], [2, 8], [5, 8], [], []]
const movable: List<HoldNumber> = [2, 4, 9]

type BetaIndex = Int where 0 <= it <= 4
type MovableIndex = Int where 0 <= it <= 2
type Happening = post(BetaIndex) | move(MovableIndex) | refresh_screen | answer_newest

// A sequence, and how often each of its holds had moved.
type Climb = (BetaIndex, List<Int>)

fn climb_with(moves: Map<HoldNumber, Int>, index: BetaIndex) -> Climb {
  (index, beta[index].map(hold => moves.get(hold) else 0))
}

// The same, for just the holds of its crossing, which are all that an answer depends on.
fn crossing_with(moves: Map<HoldNumber, Int>, index: BetaIndex) -> Climb {
  (index, crossing_of_beta[index].map(hold => moves.get(hold) else 0))
}

test "alerts and counts match a plain model, whatever order things happen in" (
  story: [Happening; 14],
) {
  set_time_limit(3m)
  play(() => {
    (Event { ann, bo, .. }, id) = open_route()
    var moves = Map<HoldNumber, Int>(), on_screen = Map<HoldNumber, Int>()
    var posted = List<Climb>(), answered = Set<Climb>(), open = List<Climb>()
    for happening in story {
      match happening {
        :post(index) => {
          version = on_screen.values().sum()
          _ = bo.send(Server.attempts.post(id, version, sequences.write(beta[index]), ""))
          posted.push(climb_with(on_screen, index))
        }
        :move(index) => {
          move_hold(ann, id, movable[index])
          moves.get_or_insert(movable[index], 0) += 1
        }
        :refresh_screen => on_screen = copy moves
        :answer_newest => {
          bypass = alerts_for(ann).first()?.bypass else continue
          ann.send(Server.shortcuts.answer(id, Seen.of(bypass), :to_fix))
          answered.add(crossing_with(moves, open[0].0))
        }
      }

      current = posted.filter(it => it == climb_with(moves, it.0))
      open = Set.of(current)
        .keys()
        .reversed()
        .filter(
          it => not skipped_by_beta[it.0].is_empty()
            and not answered.has(crossing_with(moves, it.0))
        )
      shown = alerts_for(ann).map(it => (sequences.write(it.sequence), it.attempt_count))
      expect shown
        == open.map(it => (sequences.write(beta[it.0]), current.count(other => other == it)))
      expect alerted(ann) == open.map(it => skipped_by_beta[it.0])
      expect findings_for(ann, id).out_of_date.size == posted.size - current.size
    }
  })
}
