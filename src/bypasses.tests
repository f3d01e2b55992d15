// Shortcuts that take the same way round are gathered, and answered once.
import test_tabs { css }
import server/scenarios
import ./allowances { Scene, watched }
import ./attempts { climb, findings_for }
import ./holds { move_hold }
import ./main { play }
import ./setting { replan }
import ./shortcuts { answer_first, first_bypass }
import ../share/sequences
import ./board
import ./route

with scenarios, test_tabs

fn Scene.climb(self, sequences: [Str]) {
  for sequence in sequences { _ = climb(@event.bo, @id, sequence) }
}

fn Scene.withdraw(self, sequence: Str) {
  for method in findings_for(@event.bo, @id).methods {
    if sequences.write(method.sequence) != sequence { continue }
    for attempt in method.attempts { @event.bo.send(Server.attempts.withdraw(@id, attempt.id)) }
  }
}

// The alerts on Cy's first screen, each with the climb that it shows.
fn Scene.alerts(self) -> List<Text> {
  tab = @cy.open_tab("/")
  climbs = css("#alerts :is(h3, .crossing, .step-as_planned, .step-added)")
  tab.texts(climbs).join(" ").split_text("Skips ").list()[1..].map(alert => alert.trim())
}

const told_of_4_5_and_6: List<Text> = ["New shortcut on Slab: it skips holds 4, 5 and 6."]

// ## Alerts

test "a bypass has one alert, and a setter isn't told again when a method joins or leaves it" {
  play(() => {
    scene = watched()
    scene.climb(["1 2 3 9 7 8", "1 2 3 9 7 8", "1 3 9 7 8", "1 2 3 9 7"])
    expect scene.alerts() == ["holds 4, 5 and 6 By 3 9 7 1 2 3 9 7 8"]
    expect scene.told() == told_of_4_5_and_6 and scene.tab.texts(css("nav .badge")) == ["1"]
    expect scene.cy.send(Server.board.routes(scene.event.id))[0].methods == 3
    scene.withdraw("1 2 3 9 7 8")
    expect scene.alerts() == ["holds 4, 5 and 6 By 3 9 7 1 3 9 7 8"] and scene.told() == []
  })
}

test "it's the same alert after a while with no method, whatever else changes meanwhile" {
  play(() => {
    scene = watched()
    scene.climb(["1 2 3 9 7 8"])
    expect scene.told() == told_of_4_5_and_6
    move_hold(scene.cy, scene.id, 2)
    scene.make_hard([4, 5, 6, 7])
    expect scene.told() == [] and scene.alerts() == []
    scene.climb(["1 3 9 7 8"])
    expect scene.told() == [] and scene.alerts().size == 1
    move_hold(scene.cy, scene.id, 9)
    scene.climb(["1 3 9 7 8"])
    expect scene.told() == told_of_4_5_and_6
  })
}

test "an edit that changes an alert's crossing makes it a new one, and so does changing it back" {
  play(() => {
    scene = watched()
    scene.climb(["1 2 3 9 7 8"])
    expect scene.told() == told_of_4_5_and_6
    for plan in ["1 2 3 9 4 5 6 7 8", "1 2 3 4 5 6 7 8"] {
      replan(scene.cy, scene.id, plan, [4, 5, 6])
      expect scene.told() == told_of_4_5_and_6
    }

    replan(scene.cy, scene.id, "2 1 3 6 5 4 7 8", [4, 5, 6])
    expect scene.told() == []
  })
}

test "a setter is told of a bypass that an edit had emptied, but not when an edit adds to one" {
  play(() => {
    scene = watched(hard: [4])
    told_of_4: List<Text> = ["New shortcut on Slab: it skips hold 4."]
    scene.climb(["1 2 3 5 7 8"])
    expect scene.told() == told_of_4
    scene.make_hard([4, 6])
    expect scene.told() == ["New shortcut on Slab: it skips holds 4 and 6."]
    scene.climb(["1 2 3 5 6 7 8"])
    expect scene.told() == told_of_4
    scene.make_hard([4])
    expect scene.told() == [] and scene.alerts() == ["hold 4 By 3 5 1 2 3 5 7 8"]
  })
}

// ## Answering from a screen that's behind

fn Scene.verdicts(self) -> List<route.Verdict?> {
  findings_for(@cy, @id).methods.map(method => method.bypass?.verdict)
}

test "an answer is for the whole bypass, even if a method has just joined it" {
  play(() => {
    scene = watched()
    scene.climb(["1 2 3 9 7 8"])
    allowing = Server.shortcuts.answer(scene.id, first_bypass(scene.cy, scene.id), :allowed)
    scene.climb(["1 3 9 7 8"])
    scene.event.ann.send(allowing)
    expect scene.verdicts() == [:allowed, :allowed]

    // The answer follows both of them, even once this edit has parted them.
    replan(scene.cy, scene.id, "1 2 4 5 6 3 7 8", [4, 5, 6])
    expect scene.verdicts() == [:allowed, :allowed] and scene.alerts() == []
  })
}

type Meanwhile = marked_to_fix | hard_section_edited | crossing_moved

test "an answer is refused if its bypass has been answered, edited or moved since it was shown" {
  play(() => {
    scene = watched()
    scene.climb(["1 2 3 9 7 8"])
    allowing = Server.shortcuts.answer(scene.id, first_bypass(scene.cy, scene.id), :allowed)
    match each(Meanwhile.all) {
      :marked_to_fix => answer_first(scene.cy, scene.id, :to_fix)
      :hard_section_edited => scene.make_hard([4, 5])
      :crossing_moved => {
        move_hold(scene.cy, scene.id, 9)
        scene.climb(["1 2 3 9 7 8"])
      }
    }

    saved = scenarios.stored_rows("routes")
    expect scene.event.ann.send(allowing) fails e and e.code == "changed_elsewhere"
    expect scenarios.stored_rows("routes") == saved
  })
}
