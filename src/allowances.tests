// An allowance covers only the holds that its shortcut skipped when it was given.
import calls { Edit }
import test_tabs { BrowserTab, css }
import server/scenarios { TestClient, kill, start, wait }
import ../share/sequences { HoldNumber }
import ./main { play }
import ./scenes {
  Scene, alerted, answer_first, cards_on, climb, findings_for, first_bypass, move_hold, rename,
  replan, watched, withdraw_all,
}
import ./shortcuts

with scenarios, test_tabs

// Ann watches as Bo posts a shortcut, and allows it.
fn allowed(sequence: Str = "1 2 3 5 7 8", hard: List<HoldNumber> = [4]) -> Scene {
  scene = watched(hard: hard)
  _ = climb(scene.event.bo, scene.id, sequence)
  expect scene.told() == ["New shortcut on Slab: it skips hold 4."]
  scene.tab.click("Allow it: skips hold 4, by 3 5")
  scene
}

// What the route's one card, the alerts and the table each say, after a reload.
fn Scene.outcome(self) -> Text {
  @tab.reload()
  [card] = cards_on(@tab) else panic("there isn't just one card")
  alerts = alerted(@event.ann).size.with_noun("alert", "alerts")
  "{card.title} | {card.answer} | {alerts} | {@status()}"
}

const as_ann_allowed = "Skips hold 4 | Ann allowed it | 0 alerts | Topped, nothing to fix"
const skips_4_and_6 = "Skips holds 4 and 6 | Not answered yet | 1 alert | New shortcut"

test "a shortcut that skips another hold is unanswered, until it skips only allowed ones again" {
  play(() => {
    scene = allowed()
    scene.make_hard([4, 6])
    expect scene.outcome() == skips_4_and_6
    _ = climb(scene.event.bo, scene.id, "1 2 3 5 7 8")
    expect scene.outcome() == skips_4_and_6
    scene.make_hard([4])
    expect scene.outcome() == as_ann_allowed
  })
}

test "allowing a shortcut again replaces the earlier allowance" {
  play(() => {
    scene = allowed()
    scene.make_hard([6])
    expect scene.outcome() == "Skips hold 6 | Not answered yet | 1 alert | New shortcut"
    answer_first(scene.cy, scene.id, :allowed)
    scene.make_hard([4, 6])
    expect scene.outcome() == skips_4_and_6
    answer_first(scene.cy, scene.id, :allowed)
    scene.make_hard([4])
    expect scene.outcome() == "Skips hold 4 | Cy allowed it | 0 alerts | Topped, nothing to fix"
  })
}

test "an allowance outlasts a restart, and changes that leave its shortcut skipping the same hold" {
  play(() => {
    scene = allowed()
    rename(scene.cy, scene.id, "Roof")
    scene.make_hard([4, 7])
    move_hold(scene.cy, scene.id, 9)
    kill()
    start([])
    expect scene.outcome() == as_ann_allowed
  })
}

test "a shortcut that's marked to fix stays marked, whichever holds it skips" {
  play(() => {
    scene = allowed()
    scene.tab.click("Mark to fix: skips hold 4, by 3 5")
    scene.make_hard([6])
    expect scene.outcome() == "Skips hold 6 | Ann marked it to fix | 0 alerts | Shortcut to fix"
  })
}

test "an allowance isn't for a hard hold that its shortcut hadn't got past" {
  play(() => {
    scene = allowed(sequence: "1 2 3 5", hard: [4, 6])
    replan(scene.cy, scene.id, "1 2 3 4 6 5 7 8", [4, 6])
    expect scene.outcome() == skips_4_and_6
  })
}

test "a setter can't allow holds that an edit has added since they looked" {
  play(() => {
    scene = allowed()
    scene.make_hard([6])
    allowing = Server.shortcuts.answer(scene.id, first_bypass(scene.cy, scene.id), :allowed)
    scene.make_hard([4, 6])
    expect scene.event.ann.send(allowing) fails e and e.code == "changed_elsewhere"
    expect scene.outcome() == skips_4_and_6
  })
}

// ## Telling a setter who is watching

const told_of_4_and_6: List<Text> = ["New shortcut on Slab: it skips holds 4 and 6."]

test "a setter is told once that an allowed shortcut skips another hold" {
  play(() => {
    scene = allowed()
    (bo, id) = (scene.event.bo, scene.id)
    scene.make_hard([4, 6])
    expect scene.told() == told_of_4_and_6
    _ = climb(bo, id, "1 2 3 5 7 8")
    expect scene.told() == []

    // It's a new alert if it skips other holds, but not if it's withdrawn and posted again.
    scene.make_hard([6])
    expect scene.told() == ["New shortcut on Slab: it skips hold 6."]
    withdraw_all(bo, id)
    expect scene.told() == [] and alerted(scene.cy) == []
    _ = climb(bo, id, "1 2 3 5 7 8")
    expect scene.told() == [] and alerted(scene.cy) == [[6]]
  })
}

test "a setter is told each time that an allowance stops applying" {
  play(() => {
    scene = allowed()
    for _ in 0..2 {
      scene.make_hard([4, 6])
      expect scene.told() == told_of_4_and_6
      scene.make_hard([4])
      expect scene.told() == []
    }
  })
}

test "a setter is told of it even if their page never heard that it was allowed" {
  play(() => {
    scene = allowed()
    scene.make_hard([6])
    expect scene.told() == ["New shortcut on Slab: it skips hold 6."]
    scene.tab.set_network(:offline)
    answer_first(scene.cy, scene.id, :allowed)
    scene.make_hard([4, 6])
    scene.tab.set_network(:ok)
    expect scene.told() == told_of_4_and_6
  })
}

// ## Whatever order things happen in
// Bo's shortcut skips whichever of holds 4 and 6 are hard. Each turn ends with an edit.

type Deed = allow | mark_to_fix | repeat | withdraw_all | nothing
data Turn { deed: Deed, is_4_hard: Bool, is_6_hard: Bool }

// `is_news` is whether the shortcut has become unanswered, or skips other holds, since Ann was last
// told of it.
data Watch { skipped: List<HoldNumber>, allowed: List<HoldNumber>?, attempts: Int, is_news: Bool }

fn Watch.is_unanswered(self) -> Bool {
  @allowed is some(holds) and @skipped.any(hold => not holds.has(hold))
}

fn Watch.compare(edit self, scene: Scene) {
  has_alert = @is_unanswered() and @attempts > 0
  expect alerted(scene.cy) == if has_alert { [@skipped] } else { [] }
  expect scene.told().size == if has_alert and @is_news { 1 } else { 0 }
  if has_alert { @is_news = false }
}

test "a setter is told once each time that a shortcut outgrows its allowance or changes, and at no other" (
  turns: [Turn; 8],
) {
  set_time_limit(3m)
  play(() => {
    scene = allowed()
    (bo, id) = (scene.event.bo, scene.id)
    var watch = Watch { skipped: [4], allowed: some([4]), attempts: 1, is_news: false }
    for turn in turns {
      match turn.deed {
        :allow | :mark_to_fix => if not findings_for(scene.cy, id).bypasses.is_empty() {
          answer_first(scene.cy, id, if turn.deed == :allow { :allowed } else { :to_fix })
          watch.allowed = if turn.deed == :allow { some(watch.skipped) } else { none }
        }
        :repeat => {
          _ = climb(bo, id, "1 2 3 5 7 8")
          watch.attempts += 1
        }
        :withdraw_all => {
          withdraw_all(bo, id)
          watch.attempts = 0
        }
        :nothing => {}
      }

      watch.compare(scene)
      was_skipped = copy watch.skipped
      watch.skipped = []
      if turn.is_4_hard { watch.skipped.push(4) }
      if turn.is_6_hard { watch.skipped.push(6) }
      scene.make_hard(watch.skipped + [5])
      if watch.is_unanswered() and watch.skipped != was_skipped { watch.is_news = true }
      watch.compare(scene)
    }
  })
}
