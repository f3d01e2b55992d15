// Setters' answers: what one covers, how long it lasts and when it's refused.
import test_tabs { css }
import server/scenarios { TestClient, kill, start }
import ../share/bypasses { SeenBypass, Verdict }
import ../share/sequences
import ../share/spots { Spot }
import ./attempts
import ./board
import ./main { play }
import ./scenes {
  Event, Scene, alerted, answer_button, answer_first, cards_on, climb, findings_for, first_bypass,
  methods_for, move_hold, open_route, rename, replan, told_of_4_5_and_6, watched, with_an_allowance,
  withdraw,
}
import ./shortcuts

with scenarios, test_tabs

const skips_all = "Skips holds 4, 5 and 6"

test "a method that joins a bypass shares its answer, and one by another crossing doesn't" {
  play(() => {
    scene = watched()
    scene.climb(["1 2 3 9 7 8"])
    expect scene.told() == told_of_4_5_and_6
    scene.tab.click(answer_button("Allow it", "3 9 7"))
    scene.climb(["2 3 9 7 8"])
    expect scene.told() == [] and scene.alerts() == []
    expect scene.cards() == ["{skips_all} | By 3 9 7 | 2 methods · 2 attempts | Ann allowed it"]

    for sequence in ["1 2 3 7 8", "1 2 9 3 7 8", "1 2 3 9 8", "7 8", "1 2 3 5 7 8"] {
      scene.climb([sequence])
      expect scene.told().size == 1
    }

    expect scene.alerts() == [
      "holds 4 and 6 By 3 5 7 1 2 3 5 7 8",
      "holds 4, 5 and 6 By 7 7 8",
      "holds 4, 5 and 6 By 3 9 8 1 2 3 9 8",
      "holds 4, 5 and 6 By 9 3 7 1 2 9 3 7 8",
      "holds 4, 5 and 6 By 3 7 1 2 3 7 8",
    ]
  })
}

test "an answered shortcut stays quiet through a repeat, a withdrawal, another move and a restart" {
  play(() => {
    (Event { ann, bo, .. }, id) = open_route()
    _ = climb(bo, id, "1 9 8")
    answer_first(ann, id, each(Verdict.to_fix, Verdict.allowed))
    withdraw(bo, id, "1 9 8")
    move_hold(ann, id, 4)
    kill()
    start([])
    for tester in [copy bo, copy ann] { _ = climb(tester, id, "1 9 8") }
    expect alerted(ann).is_empty()
  })
}

// ## How long an answer lasts

test "a shortcut to fix stays when its attempt is withdrawn, until it's fixed or allowed" {
  play(() => {
    (Event { id: competition_id, ann, bo }, id) = open_route()
    for sequence in ["1 2 3 4 5 6 7 8", "1 9 8"] { _ = climb(bo, id, sequence) }
    answer_first(ann, id, :to_fix)
    withdraw(bo, id, "1 9 8")
    expect ann.send(Server.board.routes(competition_id))[0].status == :to_fix
    tab = ann.open_tab("/routes/{id}")
    expect tab.texts(css("h3")) == ["Skips holds 4, 5 and 6", "As planned"]
    expect tab.texts(css(".totals, .tally"))
      == ["1 method · No attempt on it counts now", "Topped", "Topped · 1 attempt"]

    if each(true, false) {
      move_hold(ann, id, 9)
    } else {
      tab.click("Allow it: skips holds 4, 5 and 6, by 1 9 8")
    }

    expect methods_for(ann, id).size == 1 and alerted(ann).is_empty()
    expect ann.send(Server.board.routes(competition_id))[0].status == :clear
  })
}

test "a bypass to fix stays, even with no attempt that counts, until its crossing changes" {
  play(() => {
    scene = watched()
    (ann, id) = (scene.event.ann, scene.id)
    scene.climb(["1 3 9 7 8"])
    answer_first(ann, id, :to_fix)
    move_hold(ann, id, 8, to: Spot { x: 50, y: 50 })
    scene.climb(["1 2 3 4 5 6 7 8"])
    expect scene.cards()
      == ["{skips_all} | By 3 9 7 | 1 method · No attempt on it counts now | Ann marked it to fix"]
    expect scene.status() == "Shortcut to fix"
    scene.climb(["1 3 9 7 8"])
    expect scene.alerts() == []
    expect scene.cards() == ["{skips_all} | By 3 9 7 | 1 method · 1 attempt | Ann marked it to fix"]

    move_hold(ann, id, 9)
    expect scene.cards() == [] and scene.status() == "Topped, nothing to fix"
    scene.climb(["1 3 9 7 8"])
    expect scene.told() == told_of_4_5_and_6 and scene.alerts().size == 1
    scene.make_hard([2])
    expect scene.cards() == ["Skips hold 2 | By 1 3 | 1 method · 1 attempt | Not answered yet"]
  })
}

test "an allowance outlasts its attempts and a restart, but not a change in its crossing" {
  play(() => {
    scene = watched()
    (Event { ann, bo, .. }, id) = (scene.event, scene.id)
    scene.climb(["1 2 3 9 7 8"])
    answer_first(ann, id, :allowed)
    move_hold(ann, id, 2)
    expect scene.cards() == []
    kill()
    start([])
    scene.climb(["1 3 9 7 8"])
    expect scene.cards() == ["{skips_all} | By 3 9 7 | 1 method · 1 attempt | Ann allowed it"]
    expect scene.alerts() == []

    move_hold(ann, id, 7, to: Spot { x: 50, y: 60 })
    _ = bo.send(Server.attempts.post(id, 1, "1 3 9 7 8", "Before hold 7 was turned"))
    expect scene.cards() == [] and scene.alerts() == []
    scene.climb(["1 3 9 7 8"])
    expect scene.cards() == ["{skips_all} | By 3 9 7 | 1 method · 1 attempt | Not answered yet"]
    expect scene.alerts().size == 1
  })
}

// ## Following their methods through edits

test "editing the plan leaves each shortcut its own answer, even while it isn't a shortcut" {
  play(() => {
    (event, id) = open_route()
    (ann, cy) = (event.ann, event.add("Cy", :setter))
    for sequence in ["1 4 8", "1 5 8", "1 6 8"] { _ = climb(event.bo, id, sequence) }
    answer_first(ann, id, :to_fix)
    answer_first(cy, id, :allowed)
    replan(ann, id, "1 2 3 4 5 6 7 8", [4])
    expect decisions(ann, id) == ["1 6 8 skips 4: none", "1 5 8 skips 4: allowed by Cy"]
    replan(cy, id, "1 9 8", [9])
    expect decisions(ann, id)
      == ["1 5 8 skips 9: none", "1 6 8 skips 9: none", "1 4 8 skips 9: to_fix by Ann"]
    expect alerted(ann) == [[9], [9]]
    replan(ann, id, "1 2 3 4 5 6 7 8", [6])
    expect decisions(ann, id) == ["1 4 8 skips 6: to_fix by Ann", "1 5 8 skips 6: allowed by Cy"]
  })
}

fn decisions(reader: TestClient, route_id: Str) -> List<Text> {
  findings_for(reader, route_id).bypasses.map(card => {
    SeenBypass { skipped, verdict, .. } = card.seen
    decision = verdict.map(it => "{it.name} by {card.answered_by else "nobody"}") else "none"
    "{sequences.write(card.methods[0].sequence)} skips {sequences.write(skipped)}: {decision}"
  })
}

test "answers follow their methods as edits part a bypass and join it again" {
  play(() => {
    scene = watched(hard: [4])
    scene.climb(["1 2 3 5 6 7 8", "1 2 3 5 7 8"])
    expect scene.cards() == ["Skips hold 4 | By 3 5 | 2 methods · 2 attempts | Not answered yet"]
    for _ in 0..2 {
      answer_first(scene.event.ann, scene.id, :allowed)
      scene.make_hard([4, 6])
      expect scene.told() == ["New shortcut on Slab: it skips holds 4 and 6."]
      expect scene.alerts() == ["holds 4 and 6 By 3 5 7 1 2 3 5 7 8"]
      expect scene.cards() == [
        "Skips holds 4 and 6 | By 3 5 7 | 1 method · 1 attempt | Not answered yet",
        "Skips hold 4 | By 3 5 | 1 method · 1 attempt | Ann allowed it",
      ]

      answer_first(scene.cy, scene.id, :to_fix)
      scene.make_hard([4])
      expect scene.cards()
        == ["Skips hold 4 | By 3 5 | 2 methods · 2 attempts | Cy marked it to fix"]
    }
  })
}

test "a method that joined a bypass after its answer doesn't take that with it" {
  play(() => {
    scene = watched()
    scene.climb(["1 2 3 9 7 8"])
    answer_first(scene.cy, scene.id, each(Verdict.to_fix, Verdict.allowed))
    scene.climb(["1 3 9 7 8"])
    replan(scene.cy, scene.id, "1 2 4 5 6 3 7 8", [4, 5, 6])
    expect scene.alerts().size == 1 and scene.cards()[0].starts_with("{skips_all} | By 1 3 |")
  })
}

// ## An allowance covers only the holds that were skipped when it was given

// What the route's one card, the alerts and the table each say, after a reload.
fn Scene.outcome(self) -> Text {
  @tab.reload()
  [card] = cards_on(@tab) else panic("there isn't just one card")
  alerts = alerted(@event.ann).size.with_noun("alert", "alerts")
  "{card.title} | {card.answer} | {alerts} | {@status()}"
}

const as_ann_allowed = "Skips hold 4 | Ann allowed it | 0 alerts | Topped, nothing to fix"
const skips_4_and_6 = "Skips holds 4 and 6 | Not answered yet | 1 alert | New shortcut"

test "a shortcut that skips another hold is unanswered, until it skips only allowed ones again" {
  play(() => {
    scene = with_an_allowance()
    scene.make_hard([4, 6])
    expect scene.outcome() == skips_4_and_6
    _ = climb(scene.event.bo, scene.id, "1 2 3 5 7 8")
    expect scene.outcome() == skips_4_and_6
    scene.make_hard([4])
    expect scene.outcome() == as_ann_allowed
  })
}

test "allowing a shortcut again replaces the earlier allowance" {
  play(() => {
    scene = with_an_allowance()
    scene.make_hard([6])
    expect scene.outcome() == "Skips hold 6 | Not answered yet | 1 alert | New shortcut"
    answer_first(scene.cy, scene.id, :allowed)
    scene.make_hard([4, 6])
    expect scene.outcome() == skips_4_and_6
    answer_first(scene.cy, scene.id, :allowed)
    scene.make_hard([4])
    expect scene.outcome() == "Skips hold 4 | Cy allowed it | 0 alerts | Topped, nothing to fix"
  })
}

test "an allowance outlasts a restart, and changes that leave its shortcut skipping the same hold" {
  play(() => {
    scene = with_an_allowance()
    rename(scene.cy, scene.id, "Roof")
    scene.make_hard([4, 7])
    move_hold(scene.cy, scene.id, 9)
    kill()
    start([])
    expect scene.outcome() == as_ann_allowed
  })
}

test "a shortcut that's marked to fix stays marked, whichever holds it skips" {
  play(() => {
    scene = with_an_allowance()
    scene.tab.click("Mark to fix: skips hold 4, by 3 5")
    scene.make_hard([6])
    expect scene.outcome() == "Skips hold 6 | Ann marked it to fix | 0 alerts | Shortcut to fix"
  })
}

test "an allowance isn't for a hard hold that its shortcut hadn't got past" {
  play(() => {
    scene = with_an_allowance(sequence: "1 2 3 5", hard: [4, 6])
    replan(scene.cy, scene.id, "1 2 3 4 6 5 7 8", [4, 6])
    expect scene.outcome() == skips_4_and_6
  })
}

// ## Answering from a screen that's behind

test "only a setter answers, and not over another's answer that they haven't seen" {
  play(() => {
    (event, id) = open_route()
    cy = event.add("Cy", :setter)
    _ = climb(event.bo, id, "1 9 8")
    allowing = Server.shortcuts.answer(id, first_bypass(cy, id), :allowed)
    expect event.bo.send(allowing) fails e and e.kind is :forbidden
    answer_first(event.ann, id, :to_fix)
    expect cy.send(allowing) fails e and e.code == "changed_elsewhere"
  })
}

test "a setter can't allow holds that an edit has added since they looked" {
  play(() => {
    scene = with_an_allowance()
    scene.make_hard([6])
    allowing = Server.shortcuts.answer(scene.id, first_bypass(scene.cy, scene.id), :allowed)
    scene.make_hard([4, 6])
    expect scene.event.ann.send(allowing) fails e and e.code == "changed_elsewhere"
    expect scene.outcome() == skips_4_and_6
  })
}

test "a press is stopped if an edit has just changed what the card skips" {
  play(() => {
    scene = watched(hard: [4])
    scene.climb(["1 2 3 5 7 8"])
    _ = scene.told()
    scene.make_hard([4, 6])
    _ = scene.told()
    scene.tab.click("Allow it: skips holds 4 and 6, by 3 5 7")
    expect scene.verdicts() == [none]
    scene.tab.click("Allow it: skips holds 4 and 6, by 3 5 7")
    expect scene.verdicts() == [:allowed]
  })
}

test "an answer is for the whole bypass, even if a method has just joined it" {
  play(() => {
    scene = watched()
    scene.climb(["1 2 3 9 7 8"])
    allowing = Server.shortcuts.answer(scene.id, first_bypass(scene.cy, scene.id), :allowed)
    scene.climb(["1 3 9 7 8"])
    scene.event.ann.send(allowing)
    expect scene.verdicts() == [:allowed, :allowed]

    // The answer follows both of them, even once this edit has parted them.
    replan(scene.cy, scene.id, "1 2 4 5 6 3 7 8", [4, 5, 6])
    expect scene.verdicts() == [:allowed, :allowed] and scene.alerts() == []
  })
}

type Meanwhile = marked_to_fix | hard_section_edited | crossing_moved

test "an answer is refused if its bypass has been answered, edited or moved since it was shown" {
  play(() => {
    scene = watched()
    scene.climb(["1 2 3 9 7 8"])
    allowing = Server.shortcuts.answer(scene.id, first_bypass(scene.cy, scene.id), :allowed)
    match each(Meanwhile.all) {
      :marked_to_fix => answer_first(scene.cy, scene.id, :to_fix)
      :hard_section_edited => scene.make_hard([4, 5])
      :crossing_moved => {
        move_hold(scene.cy, scene.id, 9)
        scene.climb(["1 2 3 9 7 8"])
      }
    }

    saved = scenarios.stored_rows("routes")
    expect scene.event.ann.send(allowing) fails e and e.code == "changed_elsewhere"
    expect scenarios.stored_rows("routes") == saved
  })
}
