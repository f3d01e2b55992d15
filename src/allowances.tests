// An allowance covers only the holds that its shortcut skipped when it was given.
import calls { Edit }
import test_tabs { BrowserTab, css }
import server/scenarios { TestClient, kill, start, wait }
import ./main { play }
import ./scenes {
  Scene, alerted, answer_first, cards_on, climb, first_bypass, move_hold, rename, replan,
  with_an_allowance,
}
import ./shortcuts

with scenarios, test_tabs

// What the route's one card, the alerts and the table each say, after a reload.
fn Scene.outcome(self) -> Text {
  @tab.reload()
  [card] = cards_on(@tab) else panic("there isn't just one card")
  alerts = alerted(@event.ann).size.with_noun("alert", "alerts")
  "{card.title} | {card.answer} | {alerts} | {@status()}"
}

const as_ann_allowed = "Skips hold 4 | Ann allowed it | 0 alerts | Topped, nothing to fix"
const skips_4_and_6 = "Skips holds 4 and 6 | Not answered yet | 1 alert | New shortcut"

test "a shortcut that skips another hold is unanswered, until it skips only allowed ones again" {
  play(() => {
    scene = with_an_allowance()
    scene.make_hard([4, 6])
    expect scene.outcome() == skips_4_and_6
    _ = climb(scene.event.bo, scene.id, "1 2 3 5 7 8")
    expect scene.outcome() == skips_4_and_6
    scene.make_hard([4])
    expect scene.outcome() == as_ann_allowed
  })
}

test "allowing a shortcut again replaces the earlier allowance" {
  play(() => {
    scene = with_an_allowance()
    scene.make_hard([6])
    expect scene.outcome() == "Skips hold 6 | Not answered yet | 1 alert | New shortcut"
    answer_first(scene.cy, scene.id, :allowed)
    scene.make_hard([4, 6])
    expect scene.outcome() == skips_4_and_6
    answer_first(scene.cy, scene.id, :allowed)
    scene.make_hard([4])
    expect scene.outcome() == "Skips hold 4 | Cy allowed it | 0 alerts | Topped, nothing to fix"
  })
}

test "an allowance outlasts a restart, and changes that leave its shortcut skipping the same hold" {
  play(() => {
    scene = with_an_allowance()
    rename(scene.cy, scene.id, "Roof")
    scene.make_hard([4, 7])
    move_hold(scene.cy, scene.id, 9)
    kill()
    start([])
    expect scene.outcome() == as_ann_allowed
  })
}

test "a shortcut that's marked to fix stays marked, whichever holds it skips" {
  play(() => {
    scene = with_an_allowance()
    scene.tab.click("Mark to fix: skips hold 4, by 3 5")
    scene.make_hard([6])
    expect scene.outcome() == "Skips hold 6 | Ann marked it to fix | 0 alerts | Shortcut to fix"
  })
}

test "an allowance isn't for a hard hold that its shortcut hadn't got past" {
  play(() => {
    scene = with_an_allowance(sequence: "1 2 3 5", hard: [4, 6])
    replan(scene.cy, scene.id, "1 2 3 4 6 5 7 8", [4, 6])
    expect scene.outcome() == skips_4_and_6
  })
}

test "a setter can't allow holds that an edit has added since they looked" {
  play(() => {
    scene = with_an_allowance()
    scene.make_hard([6])
    allowing = Server.shortcuts.answer(scene.id, first_bypass(scene.cy, scene.id), :allowed)
    scene.make_hard([4, 6])
    expect scene.event.ann.send(allowing) fails e and e.code == "changed_elsewhere"
    expect scene.outcome() == skips_4_and_6
  })
}
