// An answer moves no card on a page that's open, so a second press can't land on another bypass.
import test_tabs { BoundingBox, BrowserTab, css }
import server/scenarios { wait }
import ./account { on_a_phone }
import ./attempts { climb, methods_for, open_route }
import ./board
import ./crew { Event }
import ./main { play }
import ./shortcuts { alerted, answer_first }

with scenarios, test_tabs

fn with_two_bypasses() -> (Event, Text) {
  (event, id) = open_route()
  for sequence in ["1 2 3 9 7 8", "1 2 3 7 8"] { _ = climb(event.bo, id, sequence) }
  (event, id)
}

fn button(label: Str, crossing: Str) -> Text { "{label}: skips holds 4, 5 and 6, by {crossing}" }

fn cards(tab: BrowserTab) -> List<Text> {
  tab.texts(css(".bypass :is(.crossing, .status)")).chunks(2).map(it => it.join(": "))
}

// Touches whatever is now in the middle of this part of the window.
fn touch(tab: BrowserTab, spot: BoundingBox) {
  page = tab.bounding_box(css("body"))
  (x, y) = (spot.x + spot.width / 2.0, spot.y + spot.height / 2.0)
  tab.finger_down(css("body"), x - page.x, y - page.y)
  tab.finger_up()
}

test "a second press on the same spot leaves the answered card first, and the next unanswered" {
  play(() => {
    (event, id) = with_two_bypasses()
    (label, answer) = each(("Allow it", "Ann allowed it"), ("Mark to fix", "Ann marked it to fix"))
    tab = on_a_phone("Ann", "/routes/{id}")
    spot = tab.bounding_box(button(label, "3 9 7"))
    for _ in 0..2 {
      touch(tab, spot)
      wait(1s)
    }

    expect cards(tab) == ["By 3 9 7: {answer}", "By 3 7: Not answered yet"]
    expect alerted(event.ann).size == 1
    expect event.ann.send(Server.board.routes(event.id))[0].status.label == "New shortcut"
    tab.reload()
    expect cards(tab) == ["By 3 7: Not answered yet", "By 3 9 7: {answer}"]
  })
}

test "another setter's answer moves no card, and a new bypass goes above one that had its answer" {
  play(() => {
    (event, id) = with_two_bypasses()
    tab = event.ann.open_tab("/routes/{id}")
    answer_first(event.add("Cy", :setter), id, :allowed)
    wait(5s)
    expect cards(tab) == ["By 3 9 7: Cy allowed it", "By 3 7: Not answered yet"]
    expect tab.name_of(css("[aria-pressed=true]")) == "Draw 1 2 3 9 7 8 on the wall"
    tab.reload()
    expect cards(tab) == ["By 3 7: Not answered yet", "By 3 9 7: Cy allowed it"]
    _ = climb(event.add("Di", :tester), id, "1 2 9 7 8")
    wait(5s)
    expect cards(tab)
      == ["By 3 7: Not answered yet", "By 2 9 7: Not answered yet", "By 3 9 7: Cy allowed it"]
  })
}

test "allowing a bypass to fix that has no attempt left keeps its card until the page is reloaded" {
  play(() => {
    (Event { ann, bo, .. }, id) = with_two_bypasses()
    for _ in 0..2 { answer_first(ann, id, :to_fix) }
    for method in methods_for(bo, id) {
      bo.send(Server.attempts.withdraw(id, method.attempts[0].id))
    }

    tab = ann.open_tab("/routes/{id}")
    tab.click(button("Allow it", "3 9 7"))
    wait(5s)
    expect cards(tab) == ["By 3 9 7: Ann allowed it", "By 3 7: Ann marked it to fix"]
    expect not tab.is_visible(button("Mark to fix", "3 9 7"))
    tab.reload()
    expect cards(tab) == ["By 3 7: Ann marked it to fix"]
  })
}
