// The order of a route's cards. An answer moves none on a page that's open, so a second press can't
// land on another bypass.
import calls { Seen }
import test_tabs { BoundingBox, BrowserTab, css }
import server/scenarios { wait }
import ../share/bypasses { SeenBypass, Verdict }
import ../share/sequences { HoldNumber }
import ./account { on_a_phone }
import ./board
import ./main { play }
import ./scenes {
  Card, Event, alerted, answer_button, answer_first, cards_on, climb, findings_for, move_hold,
  open_route, rename, replan, toasts_on, watched, withdraw, withdraw_all,
}
import ./shortcuts

with scenarios, test_tabs

fn with_two_bypasses() -> (Event, Text) {
  (event, id) = open_route()
  for sequence in ["1 2 3 9 7 8", "1 2 3 7 8"] { _ = climb(event.bo, id, sequence) }
  (event, id)
}

fn answers_on(tab: BrowserTab) -> List<Text> {
  cards_on(tab).map(card => "{card.crossing}: {card.answer}")
}

test "a setter answers shortcuts, and a reload puts those that still need work on top" {
  play(() => {
    (Event { ann, bo, .. }, id) = open_route()
    for sequence in ["1 5 6 8", "1 4 6 8", "1 4 5 8"] { _ = climb(bo, id, sequence) }
    tab = ann.open_tab("/routes/{id}")
    tab.click("Allow it: skips hold 4, by 1 5")
    tab.click("Mark to fix: skips hold 5, by 4 6")
    expect tab.texts(css("h3")) == ["Skips hold 4", "Skips hold 5", "Skips hold 6"]
    tab.reload()
    expect tab.texts(css("h3")) == ["Skips hold 6", "Skips hold 5", "Skips hold 4"]
    verdicts: List<Text> = ["Not answered yet", "Ann marked it to fix", "Ann allowed it"]
    tester = bo.open_tab("/routes/{id}")
    expect tab.texts(css(".status")) == verdicts and tester.texts(css(".status")) == verdicts
    expect tester.count(css(".decision button")) == 0
  })
}

test "cards are ordered by their totals, with those that someone topped first" {
  play(() => {
    scene = watched()
    scene.climb(["2 7", "2 7", "2 7", "2 7", "3 7 8", "3 7 8", "3 9 7", "1 3 9 7", "2 3 9 7 8"])
    scene.tab.reload()
    expect scene.tab.texts(css(".crossing")) == ["By 3 9 7", "By 3 7", "By 2 7"]
  })
}

test "cards that tie go by their earliest attempts that are left, with or without a reload" {
  play(() => {
    (event, id) = open_route()
    (bo, di) = (event.bo, event.add("Di", :tester))
    _ = climb(bo, id, "1 2 3 9 7 8")
    _ = climb(di, id, "1 2 3 7 8")
    tab = event.ann.open_tab("/routes/{id}")
    expect tab.texts(css(".crossing")) == ["By 3 9 7", "By 3 7"]
    _ = climb(di, id, "1 2 3 9 7 8")
    withdraw(bo, id, "1 2 3 9 7 8")
    expect toasts_on(tab) == []
    if each(true, false) { tab.reload() }
    expect tab.texts(css(".crossing, .totals"))
      == ["By 3 7", "1 method · 1 attempt", "By 3 9 7", "1 method · 1 attempt"]
  })
}

test "another setter's answer moves no card, and a new bypass goes above one that had its answer" {
  play(() => {
    (event, id) = with_two_bypasses()
    tab = event.ann.open_tab("/routes/{id}")
    answer_first(event.add("Cy", :setter), id, :allowed)
    wait(5s)
    expect answers_on(tab) == ["By 3 9 7: Cy allowed it", "By 3 7: Not answered yet"]
    expect tab.name_of(css("[aria-pressed=true]")) == "Draw 1 2 3 9 7 8 on the wall"
    tab.reload()
    expect answers_on(tab) == ["By 3 7: Not answered yet", "By 3 9 7: Cy allowed it"]
    _ = climb(event.add("Di", :tester), id, "1 2 9 7 8")
    wait(5s)
    expect answers_on(tab)
      == ["By 3 7: Not answered yet", "By 2 9 7: Not answered yet", "By 3 9 7: Cy allowed it"]
  })
}

test "a new bypass goes above an old answer, even if it was answered before the page heard of it" {
  play(() => {
    (event, id) = open_route()
    cy = event.add("Cy", :setter)
    _ = climb(event.bo, id, "1 2 3 9 7 8")
    answer_first(cy, id, :to_fix)
    tab = event.ann.open_tab("/routes/{id}")
    tab.set_network(:offline)
    _ = climb(event.bo, id, "1 2 3 7 8")
    answer_first(cy, id, :allowed)
    tab.set_network(:ok)
    wait(30s)
    expect answers_on(tab) == ["By 3 7: Cy allowed it", "By 3 9 7: Cy marked it to fix"]
  })
}

// ## A card to fix that's allowed with no attempt left

test "allowing a bypass to fix that has no attempt left keeps its card until the page is reloaded" {
  play(() => {
    (Event { ann, bo, .. }, id) = with_two_bypasses()
    for _ in 0..2 { answer_first(ann, id, :to_fix) }
    withdraw_all(bo, id)
    tab = ann.open_tab("/routes/{id}")
    tab.click(answer_button("Allow it", "3 9 7"))
    wait(5s)
    expect answers_on(tab) == ["By 3 9 7: Ann allowed it", "By 3 7: Ann marked it to fix"]
    expect tab.is_disabled(answer_button("Mark to fix", "3 9 7"))
    tab.reload()
    expect answers_on(tab) == ["By 3 7: Ann marked it to fix"]
  })
}

// Ann has marked Bo's shortcut to fix, he has withdrawn it, and she has allowed it in this tab.
fn allowed_with_no_attempt() -> (Event, Text, BrowserTab) {
  (event, id) = open_route()
  _ = climb(event.bo, id, "1 2 3 9 7 8")
  answer_first(event.ann, id, :to_fix)
  withdraw_all(event.bo, id)
  tab = event.ann.open_tab("/routes/{id}")
  tab.click(answer_button("Allow it", "3 9 7"))
  wait(5s)
  (event, id, tab)
}

test "an allowed card with no attempt outlasts a new name, but not an edit of the hard section" {
  play(() => {
    (event, id, tab) = allowed_with_no_attempt()
    cy = event.add("Cy", :setter)
    rename(cy, id, "Roof")
    wait(5s)
    expect tab.texts(css("h1, .totals, .status"))
      == ["Roof", "1 method · No attempt on it counts now", "Ann allowed it"]
    replan(cy, id, "1 2 3 4 5 6 7 8", [4, 5, 6, 7])
    wait(5s)
    expect answers_on(tab) == [] and tab.is_visible("Nobody has tried this route as it is now.")
  })
}

test "an allowed card with no attempt can be marked to fix again once someone repeats it" {
  play(() => {
    (event, _, tab) = allowed_with_no_attempt()
    expect tab.is_disabled(answer_button("Mark to fix", "3 9 7"))
    tab.click("I climbed this too: 1 2 3 9 7 8")
    expect tab.texts(css(".totals, .status")) == ["1 method · 1 attempt", "Ann allowed it"]
    expect alerted(event.ann).is_empty()
    tab.click(answer_button("Mark to fix", "3 9 7"))
    expect answers_on(tab) == ["By 3 9 7: Ann marked it to fix"]
  })
}

// ## A second press

// Touches whatever is now in the middle of this part of the window.
fn touch(tab: BrowserTab, spot: BoundingBox) {
  page = tab.bounding_box(css("body"))
  (x, y) = (spot.x + spot.width / 2.0, spot.y + spot.height / 2.0)
  tab.finger_down(css("body"), x - page.x, y - page.y)
  tab.finger_up()
}

test "a second press on the same spot leaves the answered card first, and the next unanswered" {
  play(() => {
    (event, id) = with_two_bypasses()
    (label, answer) = each(("Allow it", "Ann allowed it"), ("Mark to fix", "Ann marked it to fix"))
    tab = on_a_phone("Ann", "/routes/{id}")
    spot = tab.bounding_box(answer_button(label, "3 9 7"))
    for _ in 0..2 {
      touch(tab, spot)
      wait(1s)
    }

    expect answers_on(tab) == ["By 3 9 7: {answer}", "By 3 7: Not answered yet"]
    expect alerted(event.ann).size == 1
    expect event.ann.send(Server.board.routes(event.id))[0].status.label == "New shortcut"
    tab.reload()
    expect answers_on(tab) == ["By 3 7: Not answered yet", "By 3 9 7: {answer}"]
  })
}

test "a press just after a post has moved the cards is stopped with a reason, and later works" {
  play(() => {
    (event, id) = with_two_bypasses()
    reason = "The cards have just changed. Check them, and answer again."
    tab = event.ann.open_tab("/routes/{id}")
    tab.click(answer_button("Allow it", "3 9 7"))
    _ = climb(event.bo, id, "1 2 3 7 8")
    wait(1.5s)
    tab.click(answer_button("Mark to fix", "3 7"))
    expect tab.is_visible(reason)
    expect answers_on(tab) == ["By 3 7: Not answered yet", "By 3 9 7: Ann allowed it"]
    wait(1s)
    tab.click(answer_button("Mark to fix", "3 7"))
    expect not tab.is_visible(reason)
    expect answers_on(tab) == ["By 3 7: Ann marked it to fix", "By 3 9 7: Ann allowed it"]
  })
}

// Both cards have the verdict that's given, if any, and the first has the button that's named.
const presses: List<(Verdict?, Text)> = [
  (none, "Allow it"),
  (none, "Mark to fix"),
  (some(:to_fix), "Allow it"),
  (some(:allowed), "Mark to fix"),
]

fn with_both(verdict: Verdict?) -> (Event, Text) {
  (event, id) = with_two_bypasses()
  if verdict is some(given) {
    for _ in 0..2 { answer_first(event.ann, id, given) }
  }

  (event, id)
}

test "an answer leaves each card where it was, and no button in the place of the one pressed" {
  set_time_limit(3m)
  play(() => {
    (verdict, label) = each(presses)
    (_, id) = with_both(verdict)
    tab = on_a_phone("Ann", "/routes/{id}")
    (width, height) = each((360, 640), (412, 640), (820, 1180), (1280, 640))
    tab.resize(width, height)
    (places, spot) =
      (tab.bounding_boxes(css(".bypass")), tab.bounding_box(answer_button(label, "3 9 7")))
    touch(tab, spot)
    wait(1s)
    expect not tab.is_visible(answer_button(label, "3 9 7"))
    expect tab.bounding_boxes(css(".bypass")) == places
    expect not tab.bounding_boxes(css("button")).any(box => box.overlaps(spot))
  })
}

test "a second press changes no answer, even if a tester's post has put another card there" {
  set_time_limit(3m)
  play(() => {
    (verdict, label) = each(presses)
    (Event { bo, .. }, id) = with_both(verdict)
    tab = on_a_phone("Ann", "/routes/{id}")
    spot = tab.bounding_box(answer_button(label, "3 9 7"))
    touch(tab, spot)
    saved = scenarios.stored_rows("routes")
    (sequence, crossing) = each(("1 2 3 7 8", "3 7"), ("1 2 9 7 8", "2 9 7"))
    for _ in 0..2 { _ = climb(bo, id, sequence) }
    wait(1.5s)
    expect tab.bounding_box(answer_button(label, crossing)) == spot
    touch(tab, spot)
    expect scenarios.stored_rows("routes") == saved

    // Later, it's a press of its own.
    wait(1s)
    touch(tab, spot)
    expect scenarios.stored_rows("routes") != saved
  })
}

// ## Whatever order things happen in

// Which of these share a bypass depends on the hard section.
const betas: List<Text> = ["1 2 3 9 7 8", "1 2 3 7 8", "1 2 3 5 7", "1 2 3 5 6 7 8"]
const hard_sections: List<List<HoldNumber>> = [[4, 5, 6], [4], [4, 6], [5]]

type Choice = Int where 0 <= it <= 3
type Upset = repeat(Choice) | withdraw_all | edit_hard_section(Choice) | move_hold_9 | reload

data Round { post: Choice, upset: Upset, card: Choice, is_by_ann: Bool, prefers: Verdict }

// Its name, and whether it's answered.
fn name_and_state(card: Card) -> (Text, Bool) {
  ("{card.title}, {card.crossing}".lower_ascii(), card.answer != "Not answered yet")
}

fn name(seen: SeenBypass) -> Text {
  holds = seen.skipped.map(hold => "{hold}")
  listed = match holds {
    [only] => "hold {only}"
    else => "holds {holds[..holds.size - 1].join(", ")} and {holds[holds.size - 1]}"
  }

  "skips {listed}, by {sequences.write(seen.crossing)}"
}

test "no answer moves a card, none that's unanswered is below an old answer, and a reload sorts them" (
  rounds: [Round; 8],
) {
  set_time_limit(3m)
  play(() => {
    (event, id) = open_route()
    (bo, cy, tab) = (event.bo, event.add("Cy", :setter), event.ann.open_tab("/routes/{id}"))
    var answered_at_opening = List<Text>()
    for round in rounds {
      _ = climb(bo, id, betas[round.post])
      wait(3s)
      match round.upset {
        :repeat(choice) => _ = climb(bo, id, betas[choice])
        :withdraw_all => withdraw_all(bo, id)
        :edit_hard_section(choice) => replan(cy, id, "1 2 3 4 5 6 7 8", hard_sections[choice])
        :move_hold_9 => move_hold(cy, id, 9)
        :reload => tab.reload()
      }

      wait(3s)
      before = cards_on(tab).map(name_and_state)
      listed = findings_for(cy, id).bypasses.map(card => card.seen)
      usual = listed.map(seen => (name(seen), seen.verdict is not none))
      expect usual.all(card => before.has(card))
      if round.upset is :reload {
        expect before == usual
        answered_at_opening = before.map(card => card.0)
      }

      answered_at_opening.retain(it => before.has((it, true)))
      if before.find_where(card => answered_at_opening.has(card.0)) is some(at) {
        expect before[at..].all(card => card.1)
      }

      if listed.is_empty() { continue }
      seen = listed[round.card % listed.size]
      verdict =
        Verdict.all.first_where(it => seen.verdict is some(was) and it != was) else round.prefers
      if round.is_by_ann {
        tab.click("{if verdict == :allowed { "Allow it" } else { "Mark to fix" }}: {name(seen)}")
      } else {
        cy.send(Server.shortcuts.answer(id, Seen.of(seen), verdict))
      }

      wait(3s)
      expect cards_on(tab).map(name_and_state).map(card => card.0) == before.map(card => card.0)
    }
  })
}
