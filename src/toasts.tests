// A setter who is watching gets one toast for each new alert.
import calls { Seen }
import test_tabs { css }
import server/scenarios { TestClient, becomes_true, kill, start, wait }
import ../share/bypasses { SeenBypass }
import ../share/sequences { HoldNumber }
import ./board
import ./crew
import ./main { play }
import ./scenes {
  Event, Scene, alerted, answer_first, climb, findings_for, method_for, move_hold, open_route,
  position_of, rename, replan, set_route, toasts_on, told_of_4_5_and_6, watched, with_an_allowance,
  withdraw, withdraw_all,
}
import ./shortcuts

with scenarios, test_tabs

test "a setter who is watching is told of a shortcut once, and not when it's repeated" {
  play(() => {
    (Event { ann, bo, .. }, id) = open_route()
    _ = climb(bo, id, "1 3 8")
    tab = ann.open_tab("/")
    _ = climb(bo, id, "1 4 8")
    expect becomes_true(15s, () => tab.count(css(".toast")) > 0)
    expect tab.count(css(".toast")) == 1
      and tab.has_text(css(".toast"), "New shortcut on Slab: it skips holds 5 and 6.")
    wait(1m)

    withdraw(bo, id, "1 4 8")
    expect becomes_true(15s, () => tab.texts(css("nav .badge")) == ["1"])
    for _ in 0..2 { _ = climb(bo, id, "1 4 8") }
    expect becomes_true(15s, () => tab.is_visible("· 1 repeat"))
    expect tab.count(css(".toast")) == 0 and tab.texts(css("nav .badge")) == ["2"]

    tab.click("Slab: skips holds 5 and 6, by 4 8")
    expect tab.texts(css(".skipped .grip")) == ["5", "6"]
  })
}

test "a toast's Show opens the card and draws the first find, which a press then takes off" {
  play(() => {
    (event, id) = open_route()
    (di, tab) = (event.add("Di", :tester), event.ann.open_tab("/"))
    _ = climb(event.bo, id, "1 2 3 9 7", "First find")
    _ = climb(di, id, "1 2 3 9 7 8")
    expect becomes_true(15s, () => tab.count(css(".toast")) == 1)
    tab.click("Show")
    expect tab.is_visible("Show only the first method") and tab.is_visible("First find")
    expect tab.name_of(css("[aria-pressed=true]")) == "Draw 1 2 3 9 7 on the wall"
    expect tab.texts(css(".wall-key li")) == ["Plan", "Hard section", "Climbed", "Skipped"]

    tab.click(css("button", text: "Drawn"))
    expect tab.count(css("[aria-pressed=true], .wall .skipped")) == 0
    expect tab.attribute(css(".climb polyline"), "points") == ""
    expect tab.texts(css(".wall-key li")) == ["Plan", "Hard section"]
  })
}

test "a tester who is made a setter gets a toast for each open alert" {
  play(() => {
    (event, id) = open_route()
    for sequence in ["1 2 3 9 7 8", "1 2 3 5 7 8", "1 2 3 7 8"] {
      _ = climb(event.bo, id, sequence)
    }

    answer_first(event.ann, id, :allowed)
    tab = event.add("Di", :tester).open_tab("/")
    expect toasts_on(tab) == []
    event.ann.send(Server.crew.set_role(event.id, position_of(event.ann, event.id, "Di"), :setter))
    expect toasts_on(tab).sorted() == [
      "New shortcut on Slab: it skips holds 4 and 6.",
      "New shortcut on Slab: it skips holds 4, 5 and 6.",
    ]
    expect tab.texts(css("nav .badge")) == ["2"]
  })
}

// ## What makes an alert the same one

test "a bypass has one alert, and a setter isn't told again when a method joins or leaves it" {
  play(() => {
    scene = watched()
    scene.climb(["1 2 3 9 7 8", "1 2 3 9 7 8", "1 3 9 7 8", "1 2 3 9 7"])
    expect scene.alerts() == ["holds 4, 5 and 6 By 3 9 7 1 2 3 9 7 8"]
    expect scene.told() == told_of_4_5_and_6 and scene.tab.texts(css("nav .badge")) == ["1"]
    expect scene.cy.send(Server.board.routes(scene.event.id))[0].methods == 3
    for _ in 0..2 { withdraw(scene.event.bo, scene.id, "1 2 3 9 7 8") }
    expect scene.alerts() == ["holds 4, 5 and 6 By 3 9 7 1 3 9 7 8"] and scene.told() == []
  })
}

test "it's the same alert after a while with no method, whatever else changes meanwhile" {
  play(() => {
    scene = watched()
    scene.climb(["1 2 3 9 7 8"])
    expect scene.told() == told_of_4_5_and_6
    move_hold(scene.cy, scene.id, 2)
    scene.make_hard([4, 5, 6, 7])
    expect scene.told() == [] and scene.alerts() == []
    scene.climb(["1 3 9 7 8"])
    expect scene.told() == [] and scene.alerts().size == 1
    move_hold(scene.cy, scene.id, 9)
    scene.climb(["1 3 9 7 8"])
    expect scene.told() == told_of_4_5_and_6
  })
}

test "an edit that changes an alert's crossing makes it a new one, and so does changing it back" {
  play(() => {
    scene = watched()
    scene.climb(["1 2 3 9 7 8"])
    expect scene.told() == told_of_4_5_and_6
    for plan in ["1 2 3 9 4 5 6 7 8", "1 2 3 4 5 6 7 8"] {
      replan(scene.cy, scene.id, plan, [4, 5, 6])
      expect scene.told() == told_of_4_5_and_6
    }

    replan(scene.cy, scene.id, "2 1 3 6 5 4 7 8", [4, 5, 6])
    expect scene.told() == []
  })
}

test "a setter is told of a bypass that an edit had emptied, but not when an edit adds to one" {
  play(() => {
    scene = watched(hard: [4])
    told_of_4: List<Text> = ["New shortcut on Slab: it skips hold 4."]
    scene.climb(["1 2 3 5 7 8"])
    expect scene.told() == told_of_4
    scene.make_hard([4, 6])
    expect scene.told() == ["New shortcut on Slab: it skips holds 4 and 6."]
    scene.climb(["1 2 3 5 6 7 8"])
    expect scene.told() == told_of_4
    scene.make_hard([4])
    expect scene.told() == [] and scene.alerts() == ["hold 4 By 3 5 1 2 3 5 7 8"]
  })
}

test "an edit that changes what's skipped tells a setter again, but a restart or a new name doesn't" {
  play(() => {
    (event, id) = open_route()
    (cy, tab) = (event.add("Cy", :setter), event.ann.open_tab("/"))
    _ = climb(event.bo, id, "1 2 3 9 7 8")
    expect toasts_on(tab) == ["New shortcut on Slab: it skips holds 4, 5 and 6."]
    replan(cy, id, "1 2 3 4 5 6 7 8", [4, 5])
    expect toasts_on(tab) == ["New shortcut on Slab: it skips holds 4 and 5."]
    kill()
    start([])
    expect toasts_on(tab) == []
    rename(cy, id, "Roof")
    expect toasts_on(tab) == []
    replan(cy, id, "1 2 3 4 5 6 7 8", [4, 5, 6])
    expect toasts_on(tab) == ["New shortcut on Roof: it skips holds 4, 5 and 6."]
  })
}

// ## When an allowance stops applying

const told_of_4_and_6: List<Text> = ["New shortcut on Slab: it skips holds 4 and 6."]

test "a setter is told once that an allowed shortcut skips another hold" {
  play(() => {
    scene = with_an_allowance()
    (bo, id) = (scene.event.bo, scene.id)
    scene.make_hard([4, 6])
    expect scene.told() == told_of_4_and_6
    _ = climb(bo, id, "1 2 3 5 7 8")
    expect scene.told() == []

    // It's a new alert if it skips other holds, but not if it's withdrawn and posted again.
    scene.make_hard([6])
    expect scene.told() == ["New shortcut on Slab: it skips hold 6."]
    withdraw_all(bo, id)
    expect scene.told() == [] and alerted(scene.cy) == []
    _ = climb(bo, id, "1 2 3 5 7 8")
    expect scene.told() == [] and alerted(scene.cy) == [[6]]
  })
}

test "a setter is told each time that an allowance stops applying" {
  play(() => {
    scene = with_an_allowance()
    for _ in 0..2 {
      scene.make_hard([4, 6])
      expect scene.told() == told_of_4_and_6
      scene.make_hard([4])
      expect scene.told() == []
    }
  })
}

test "a setter is told of it even if their page never heard that it was allowed" {
  play(() => {
    scene = with_an_allowance()
    scene.make_hard([6])
    expect scene.told() == ["New shortcut on Slab: it skips hold 6."]
    scene.tab.set_network(:offline)
    answer_first(scene.cy, scene.id, :allowed)
    scene.make_hard([4, 6])
    scene.tab.set_network(:ok)
    expect scene.told() == told_of_4_and_6
  })
}

// Bo's shortcut skips whichever of holds 4 and 6 are hard. Each turn ends with an edit.

type Deed = allow | mark_to_fix | repeat | withdraw_all | nothing
data Turn { deed: Deed, is_4_hard: Bool, is_6_hard: Bool }

// `is_news` is whether the shortcut has become unanswered, or skips other holds, since Ann was last
// told of it.
data Watch { skipped: List<HoldNumber>, allowed: List<HoldNumber>?, attempts: Int, is_news: Bool }

fn Watch.is_unanswered(self) -> Bool {
  @allowed is some(holds) and @skipped.any(hold => not holds.has(hold))
}

fn Watch.compare(edit self, scene: Scene) {
  has_alert = @is_unanswered() and @attempts > 0
  expect alerted(scene.cy) == if has_alert { [@skipped] } else { [] }
  expect scene.told().size == if has_alert and @is_news { 1 } else { 0 }
  if has_alert { @is_news = false }
}

test "a setter is told once each time that a shortcut outgrows its allowance or changes, and at no other" (
  turns: [Turn; 8],
) {
  set_time_limit(3m)
  play(() => {
    scene = with_an_allowance()
    (bo, id) = (scene.event.bo, scene.id)
    var watch = Watch { skipped: [4], allowed: some([4]), attempts: 1, is_news: false }
    for turn in turns {
      match turn.deed {
        :allow | :mark_to_fix => if not findings_for(scene.cy, id).bypasses.is_empty() {
          answer_first(scene.cy, id, if turn.deed == :allow { :allowed } else { :to_fix })
          watch.allowed = if turn.deed == :allow { some(watch.skipped) } else { none }
        }
        :repeat => {
          _ = climb(bo, id, "1 2 3 5 7 8")
          watch.attempts += 1
        }
        :withdraw_all => {
          withdraw_all(bo, id)
          watch.attempts = 0
        }
        :nothing => {}
      }

      watch.compare(scene)
      was_skipped = copy watch.skipped
      watch.skipped = []
      if turn.is_4_hard { watch.skipped.push(4) }
      if turn.is_6_hard { watch.skipped.push(6) }
      scene.make_hard(watch.skipped + [5])
      if watch.is_unanswered() and watch.skipped != was_skipped { watch.is_news = true }
      watch.compare(scene)
    }
  })
}

// ## With more alerts than are listed

test "a setter is shown the newest 50 alerts, and an old one that moves up isn't announced" {
  play(() => {
    (event, slab) = open_route()
    (ann, roof) = (event.ann, set_route(event.ann, event.id, "Roof"))
    for nines in 1..=53 {
      _ = climb(event.bo, if nines == 2 { roof } else { slab }, "1 {"9 ".repeat(nines)}8")
    }

    listed = ann.send(Server.shortcuts.alerts(event.id)).newest
    expect listed.map(alert => alert.sequence.size - 2) == List.filled_by(50, i => 53 - i)
    tab = ann.open_tab("/competitions/{event.id}")
    expect tab.texts(css("#alerts h2")) == ["53 new shortcuts"]
      and tab.count(css("#alerts h3")) == 50
    expect tab.is_visible("These are the newest 50. A route's page has all of its own.")

    for alert in listed[..2] {
      ann.send(Server.shortcuts.answer(slab, Seen.of(alert.bypass), :allowed))
    }

    expect becomes_true(15s, () => tab.texts(css("nav .badge")) == ["51"])
    expect tab.texts(css("#alerts strong")).last() == "Roof" and tab.count(css(".toast")) == 0
    _ = climb(event.bo, roof, "1 4 8")
    expect becomes_true(15s, () => tab.count(css(".toast")) == 1)
  })
}

fn by_hold_9(times: Int) -> Text { "1 2 3 {"9 ".repeat(times)}7 8" }

test "an alert that was too old to be listed isn't announced when a repeat brings it forward" {
  play(() => {
    (event, slab) = open_route()
    (bo, di, roof) = (event.bo, event.add("Di", :tester), set_route(event.ann, event.id, "Roof"))
    _ = climb(bo, slab, by_hold_9(1))
    for times in 1..=50 { _ = climb(bo, roof, by_hold_9(times)) }
    tab = event.ann.open_tab("/")
    expect tab.texts(css("nav .badge")) == ["51"]

    _ = climb(di, slab, by_hold_9(1))
    withdraw(bo, slab, by_hold_9(1))
    expect toasts_on(tab) == [] and tab.texts(css("nav .badge")) == ["51"]
    _ = climb(di, slab, "1 2 3 7 8")
    expect toasts_on(tab) == ["New shortcut on Slab: it skips holds 4, 5 and 6."]
    expect tab.texts(css("nav .badge")) == ["52"]
  })
}

test "a setter is told of the listed alerts that an edit makes new, though they're at the bottom" {
  play(() => {
    (Event { id, ann, bo }, slab) = open_route()
    roof = set_route(ann, id, "Roof")
    for times in 1..=51 {
      _ = climb(bo, if times <= 4 { slab } else { roof }, by_hold_9(times))
    }

    tab = ann.open_tab("/")
    replan(ann, slab, "1 2 3 4 5 6 7 8", [4, 5])
    expect toasts_on(tab) == List.filled(3, Text("New shortcut on Slab: it skips holds 4 and 5."))
  })
}

// Slab's bypasses are older than Roof's, so at first they're the ones that don't fit in the list.
type Times = Int where 1 <= it <= 3
type NearTheLimit = Int where 47 <= it <= 52
type Stir = post(Times) | pass_on(Times) | withdraw(Times) | answer_on_roof | edit_slab | reload

test "a setter is told of just the listed alerts that she hasn't had, however many are open" (
  on_roof: NearTheLimit,
  story: [Stir; 8],
) {
  set_time_limit(3m)
  play(() => {
    (Event { id, ann, bo }, slab) = open_route()
    roof = set_route(ann, id, "Roof")
    for sequence in [Text("1 2"), by_hold_9(1), by_hold_9(2)] { _ = climb(bo, slab, sequence) }
    for times in 1..=on_roof { _ = climb(bo, roof, by_hold_9(times)) }
    tab = ann.open_tab("/routes/{slab}")
    var hard: List<HoldNumber> = [4, 5, 6], had = Set.of(open_on(ann, slab))
    for stir in story {
      match stir {
        :post(times) => _ = climb(bo, slab, by_hold_9(times))
        :withdraw(times) => if method_for(ann, slab, by_hold_9(times)) is not none {
          withdraw(bo, slab, by_hold_9(times))
        }
        :pass_on(times) => if method_for(ann, slab, by_hold_9(times)) is not none {
          _ = climb(bo, slab, by_hold_9(times))
          withdraw(bo, slab, by_hold_9(times))
        }
        :answer_on_roof => answer_first(ann, roof, :allowed)
        :edit_slab => {
          hard = if hard.size == 3 { [4, 5] } else { [4, 5, 6] }
          replan(ann, slab, "1 2 3 4 5 6 7 8", hard)
          edited = open_on(ann, slab).map(seen => seen.crossing)
          had.retain(seen => not edited.has(seen.crossing))
        }
        :reload => {
          tab.reload()
          had = Set.of(open_on(ann, slab))
        }
      }

      listed = ann.send(Server.shortcuts.alerts(none)).newest.filter(it => it.route_id == slab)
      expect toasts_on(tab).size == listed.count(alert => not had.has(alert.bypass))
      had.extend(open_on(ann, slab))
    }
  })
}

fn open_on(setter: TestClient, route_id: Str) -> List<SeenBypass> {
  findings_for(setter, route_id).bypasses.map(card => card.seen)
}
