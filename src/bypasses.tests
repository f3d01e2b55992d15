// Shortcuts that take the same way round are gathered, and answered once.
import test_tabs { BrowserTab, css }
import server/scenarios { kill, start }
import ../share/bypasses { Verdict }
import ./attempts
import ./main { play }
import ./scenes {
  Event, answer_button, answer_first, climb, first_bypass, move_hold, replan, told_of_4_5_and_6,
  watched,
}
import ./shortcuts
import ../share/spots { Spot }
import ./route_page

with scenarios, test_tabs

// The holds that were climbed, of each method that a tab's cards show.
fn climbs_shown(tab: BrowserTab) -> Text {
  tab.texts(css(".bypass :is(.step-as_planned, .step-added)")).join(" ")
}

// ## Cards

test "methods by the same crossing share a card, which shows the first and opens to show the rest" {
  play(() => {
    scene = watched()
    scene.climb(["1 2 3 9 7", "1 3 9 7 8", "1 2 3 9 7 8", "1 2 3 9 7 8"])
    expect scene.cards()
      == ["Skips holds 4, 5 and 6 | By 3 9 7 | 3 methods · 4 attempts | Not answered yet"]
    expect climbs_shown(scene.tab) == "1 2 3 9 7 8"
    scene.tab.click("Show 2 more methods")
    expect climbs_shown(scene.tab) == ["1 2 3 9 7 8", "1 3 9 7 8", "1 2 3 9 7"].join(" ")
    scene.tab.click("Show only the first method")
    expect climbs_shown(scene.tab) == "1 2 3 9 7 8"

    // The alert shows the earliest attempt, so its link opens the card.
    tab = scene.cy.open_tab("/")
    tab.click("Slab: skips holds 4, 5 and 6, by 3 9 7")
    expect tab.attribute(css("[aria-pressed=true]"), "aria-label") == "Draw 1 2 3 9 7 on the wall"
  })
}

test "cards are ordered by their totals, with those that someone topped first" {
  play(() => {
    scene = watched()
    scene.climb(["2 7", "2 7", "2 7", "2 7", "3 7 8", "3 7 8", "3 9 7", "1 3 9 7", "2 3 9 7 8"])
    scene.tab.reload()
    expect scene.tab.texts(css(".crossing")) == ["By 3 9 7", "By 3 7", "By 2 7"]
  })
}

test "a card with 30 methods fits on a phone, and opens to show each of them" {
  play(() => {
    scene = watched()
    (bo, tab) = (scene.event.bo, scene.tab)
    starts = ["", "1", "2", "1 2", "2 1", "1 2 1"]
    ends = ["8", "7 8", "8 7 8", "9 8", "8 8"]
    methods = starts.flat_map(start => ends.map(end => Text("{start} 3 9 7 {end}".trim())))
    for method in methods {
      _ = climb(bo, scene.id, method, "{method}: {"so easy ".repeat(120)}")
    }

    tab.resize(360, 640)
    expect scene.cards()
      == ["Skips holds 4, 5 and 6 | By 3 9 7 | 30 methods · 30 attempts | Not answered yet"]
    expect tab.bounding_box(css(".bypass")).height < 500.0  // The bars take the rest.
    expect tab.count(css(".bypass .decision button")) == 2 and tab.count(css(".repeat")) == 1
    expect not tab.overflows_horizontally(css("html"))

    tab.click("Show 29 more methods")
    expect methods.all(method => tab.is_visible("I climbed this too: {method}"))
    expect not tab.overflows_horizontally(css("html"))
    expect tab.texts(css(".summary")).count(it => it.starts_with("Leaves the plan")) == 30
    expect tab.texts(css(".tester")) == List.filled(30, Text("Bo"))
    expect tab.texts(css(".comment")).map(comment => Text(comment.cut(':').0)) == methods
    tab.click("Draw 2 3 9 7 8 on the wall")
    expect tab.attribute(css(".climb polyline"), "points") == "50,110 50,100 50,40 50,60 50,50"
    expect tab.texts(css(".skipped .grip")) == ["4", "5", "6"]
  })
}

test "a tester sees the same card once they've posted, and can withdraw from it but not answer" {
  play(() => {
    scene = watched()
    scene.climb(["1 2 3 9 7 8", "1 3 9 7 8", "2 3 9 7 8"])
    expect scene.event.add("Di", :tester).send(Server.route_page.get(scene.id)).findings is none
    tab = scene.event.bo.open_tab("/routes/{scene.id}")
    expect tab.count(css(".decision button")) == 0
    tab.click("Show 2 more methods")
    for position in ["first", "last"] {
      tab.click(css(".methods > li:{position}-child button", text: "Withdraw"))
      tab.click("Yes, withdraw it")
    }

    expect climbs_shown(tab) == "1 3 9 7 8"
      and tab.texts(css(".totals")) == ["1 method · 1 attempt"]
  })
}

test "a press is stopped if an edit has just changed what the card skips" {
  play(() => {
    scene = watched(hard: [4])
    scene.climb(["1 2 3 5 7 8"])
    _ = scene.told()
    scene.make_hard([4, 6])
    _ = scene.told()
    scene.tab.click("Allow it: skips holds 4 and 6, by 3 5 7")
    expect scene.verdicts() == [none]
    scene.tab.click("Allow it: skips holds 4 and 6, by 3 5 7")
    expect scene.verdicts() == [:allowed]
  })
}

// ## Answers

const skips_all = "Skips holds 4, 5 and 6"

test "a method that joins a bypass shares its answer, and one by another crossing doesn't" {
  play(() => {
    scene = watched()
    scene.climb(["1 2 3 9 7 8"])
    expect scene.told() == told_of_4_5_and_6
    scene.tab.click(answer_button("Allow it", "3 9 7"))
    scene.climb(["2 3 9 7 8"])
    expect scene.told() == [] and scene.alerts() == []
    expect scene.cards() == ["{skips_all} | By 3 9 7 | 2 methods · 2 attempts | Ann allowed it"]

    for sequence in ["1 2 3 7 8", "1 2 9 3 7 8", "1 2 3 9 8", "7 8", "1 2 3 5 7 8"] {
      scene.climb([sequence])
      expect scene.told().size == 1
    }

    expect scene.alerts() == [
      "holds 4 and 6 By 3 5 7 1 2 3 5 7 8",
      "holds 4, 5 and 6 By 7 7 8",
      "holds 4, 5 and 6 By 3 9 8 1 2 3 9 8",
      "holds 4, 5 and 6 By 9 3 7 1 2 9 3 7 8",
      "holds 4, 5 and 6 By 3 7 1 2 3 7 8",
    ]
  })
}

test "a bypass to fix stays, even with no attempt that counts, until its crossing changes" {
  play(() => {
    scene = watched()
    (ann, id) = (scene.event.ann, scene.id)
    scene.climb(["1 3 9 7 8"])
    answer_first(ann, id, :to_fix)
    move_hold(ann, id, 8, to: Spot { x: 50, y: 50 })
    scene.climb(["1 2 3 4 5 6 7 8"])
    expect scene.cards()
      == ["{skips_all} | By 3 9 7 | 1 method · No attempt on it counts now | Ann marked it to fix"]
    expect scene.status() == "Shortcut to fix"
    scene.climb(["1 3 9 7 8"])
    expect scene.alerts() == []
    expect scene.cards() == ["{skips_all} | By 3 9 7 | 1 method · 1 attempt | Ann marked it to fix"]

    move_hold(ann, id, 9)
    expect scene.cards() == [] and scene.status() == "Topped, nothing to fix"
    scene.climb(["1 3 9 7 8"])
    expect scene.told() == told_of_4_5_and_6 and scene.alerts().size == 1
    scene.make_hard([2])
    expect scene.cards() == ["Skips hold 2 | By 1 3 | 1 method · 1 attempt | Not answered yet"]
  })
}

test "an allowance outlasts its attempts and a restart, but not a change in its crossing" {
  play(() => {
    scene = watched()
    (Event { ann, bo, .. }, id) = (scene.event, scene.id)
    scene.climb(["1 2 3 9 7 8"])
    answer_first(ann, id, :allowed)
    move_hold(ann, id, 2)
    expect scene.cards() == []
    kill()
    start([])
    scene.climb(["1 3 9 7 8"])
    expect scene.cards() == ["{skips_all} | By 3 9 7 | 1 method · 1 attempt | Ann allowed it"]
    expect scene.alerts() == []

    move_hold(ann, id, 7, to: Spot { x: 50, y: 60 })
    _ = bo.send(Server.attempts.post(id, 1, "1 3 9 7 8", "Before hold 7 was turned"))
    expect scene.cards() == [] and scene.alerts() == []
    scene.climb(["1 3 9 7 8"])
    expect scene.cards() == ["{skips_all} | By 3 9 7 | 1 method · 1 attempt | Not answered yet"]
    expect scene.alerts().size == 1
  })
}

test "answers follow their methods as edits part a bypass and join it again" {
  play(() => {
    scene = watched(hard: [4])
    scene.climb(["1 2 3 5 6 7 8", "1 2 3 5 7 8"])
    expect scene.cards() == ["Skips hold 4 | By 3 5 | 2 methods · 2 attempts | Not answered yet"]
    for _ in 0..2 {
      answer_first(scene.event.ann, scene.id, :allowed)
      scene.make_hard([4, 6])
      expect scene.told() == ["New shortcut on Slab: it skips holds 4 and 6."]
      expect scene.alerts() == ["holds 4 and 6 By 3 5 7 1 2 3 5 7 8"]
      expect scene.cards() == [
        "Skips holds 4 and 6 | By 3 5 7 | 1 method · 1 attempt | Not answered yet",
        "Skips hold 4 | By 3 5 | 1 method · 1 attempt | Ann allowed it",
      ]

      answer_first(scene.cy, scene.id, :to_fix)
      scene.make_hard([4])
      expect scene.cards()
        == ["Skips hold 4 | By 3 5 | 2 methods · 2 attempts | Cy marked it to fix"]
    }
  })
}

test "a method that joined a bypass after its answer doesn't take that with it" {
  play(() => {
    scene = watched()
    scene.climb(["1 2 3 9 7 8"])
    answer_first(scene.cy, scene.id, each(Verdict.to_fix, Verdict.allowed))
    scene.climb(["1 3 9 7 8"])
    replan(scene.cy, scene.id, "1 2 4 5 6 3 7 8", [4, 5, 6])
    expect scene.alerts().size == 1 and scene.cards()[0].starts_with("{skips_all} | By 1 3 |")
  })
}

// ## Answering from a screen that's behind

test "an answer is for the whole bypass, even if a method has just joined it" {
  play(() => {
    scene = watched()
    scene.climb(["1 2 3 9 7 8"])
    allowing = Server.shortcuts.answer(scene.id, first_bypass(scene.cy, scene.id), :allowed)
    scene.climb(["1 3 9 7 8"])
    scene.event.ann.send(allowing)
    expect scene.verdicts() == [:allowed, :allowed]

    // The answer follows both of them, even once this edit has parted them.
    replan(scene.cy, scene.id, "1 2 4 5 6 3 7 8", [4, 5, 6])
    expect scene.verdicts() == [:allowed, :allowed] and scene.alerts() == []
  })
}

type Meanwhile = marked_to_fix | hard_section_edited | crossing_moved

test "an answer is refused if its bypass has been answered, edited or moved since it was shown" {
  play(() => {
    scene = watched()
    scene.climb(["1 2 3 9 7 8"])
    allowing = Server.shortcuts.answer(scene.id, first_bypass(scene.cy, scene.id), :allowed)
    match each(Meanwhile.all) {
      :marked_to_fix => answer_first(scene.cy, scene.id, :to_fix)
      :hard_section_edited => scene.make_hard([4, 5])
      :crossing_moved => {
        move_hold(scene.cy, scene.id, 9)
        scene.climb(["1 2 3 9 7 8"])
      }
    }

    saved = scenarios.stored_rows("routes")
    expect scene.event.ann.send(allowing) fails e and e.code == "changed_elsewhere"
    expect scenarios.stored_rows("routes") == saved
  })
}
