import test_tabs { BrowserTab, css }
import server/scenarios { TestClient }
import ./account { joined }
import ./attempts
import ./crew
import ./main { play }
import ./route_page
import ./scenes {
  Event, alerted, climb, move_hold, open_route, set_route, spring_open, usual_details,
}
import ./wall { ladder }

with scenarios

test "a setter sees a route's plan, a tester only its holds, and an outsider nothing" {
  play(() => {
    event = spring_open()
    id = set_route(event.add("Cy", :setter), event.id)
    expect event.ann.send(Server.route_page.get(id)).findings?.required == [4, 5, 6]
    page = event.bo.send(Server.route_page.get(id))
    expect page.findings is none and page.setter == "Cy"
    expect page.holds.size == 9 and (page.start, page.top) == (1, 8)

    (stranger, waiting) = (joined("Di"), joined("Ed"))
    waiting.send(Server.crew.ask_to_join(event.id))
    for outsider in [stranger, waiting] {
      expect outsider.send(Server.route_page.get(id)) fails e and e.kind is :not_found
    }

    expect set_route(event.bo, event.id) fails e and e.message == "Only a setter can do that."
  })
}

test "a plan that can't be climbed, or has no hard section, is refused with a reason" {
  play(() => {
    (event, spots) = (spring_open(), ladder(4).first_spots)
    mistakes: List<(Text, List<HoldNumber>, Text)> = [
      ("", [1], "Enter at least one hold."),
      ("1 2 5", [2], "Hold 5 isn't on the wall."),
      ("1 2 4", [], "Mark at least one hold as part of the hard section."),
      ("1 2 4", [2, 3], "Hold 3 is in the hard section, but not in the sequence."),
    ]

    for (sequence, required, reason) in mistakes {
      details = RouteDetails { ..usual_details(), sequence, required }
      expect event.ann.send(Server.setting.add(event.id, NewRoute { spots, details })) fails e
        and e.message == reason
    }

    crowded = NewRoute { spots: List.filled(100, spots[0]), details: usual_details() }
    expect event.ann.send(Server.setting.add(event.id, crowded)) fails e
      and e.message == "A route can have up to 99 holds."
  })
}

test "a plan from an old form can't undo another setter's edit, or use a hold that has gone" {
  play(() => {
    (Event { ann, .. }, id) = open_route()
    with_spare =
      Edit.of(usual_details(), RouteDetails { ..usual_details(), sequence: "1 9 4 5 6 8" })
    move_hold(ann, id, 9, to: none)
    expect ann.send(Server.setting.update(id, with_spare)) fails e
      and e.message == "Hold 9 isn't on the wall."
    _ = ann.send(Server.setting.update(id, Edit.of(usual_details(), usual_details("Roof"))))
    expect ann.send(Server.setting.update(id, with_spare)) fails e and e.code == "changed_elsewhere"
  })
}

test "only its setter or a head setter deletes a route, and not past an attempt they haven't seen" {
  play(() => {
    event = spring_open()
    (cy, di) = (event.add("Cy", :setter), event.add("Di", :setter))
    id = set_route(cy, event.id)
    deleting = Server.setting.delete(Seen.of(cy.send(Server.setting.editable(id)).summary))
    expect not di.send(Server.setting.editable(id)).may_delete
    for other in [di, copy event.bo] {
      expect other.send(deleting) fails e and e.kind is :forbidden
    }

    _ = climb(event.bo, id, "1 9 8")
    expect cy.send(deleting) fails e and e.code == "changed_elsewhere"
    each(cy, event.ann)
      .send(Server.setting.delete(Seen.of(SeenRoute { id, name: "Slab", attempt_count: 1 })))
    expect event.bo.send(Server.attempts.post(id, 0, "1", "")) fails e
      and e.message.contains("deleted")
    expect alerted(event.ann).is_empty()
  })
}

// ## Through the page

// Taps the wall at a spot.
pub fn tap_wall(tab: BrowserTab, x: Int, y: Int) {
  scale = tab.bounding_box(css(".surface")).width / 100.0
  tab.point_at(css(".surface"), F64(x) * scale, F64(y) * scale)
  tab.pointer_down()
  tab.pointer_up()
}

test "a setter places holds, marks the hard ones, and sees that drawn" with test_tabs {
  play(() => {
    event = spring_open()
    tab = event.ann.open_tab("/competitions/{event.id}")
    tab.click("New route")
    for (x, y) in [(30, 120), (60, 90), (40, 50), (98, 2), (20, 20)] { tap_wall(tab, x, y) }
    tab.click("Require hold 5")
    tab.click("Take off hold 5")
    expect tab.value("Intended sequence") == "1 2 3 4"
    tab.type("Intended sequence", "1 3")
    tab.click("Hold 4")
    tab.type("Name", "Roof")
    tab.type("Grade", "7a")
    tab.type("Color", "pink")
    tab.click("Open for testing")
    expect tab.is_visible("Mark at least one hold as part of the hard section.")
    tab.click("Require hold 3")
    tab.click("Open for testing")

    expect tab.is_visible("Roof") and tab.is_visible("7a · Pink holds · Set by Ann")
    expect tab.texts(css(".grip")) == ["1", "2", "3", "4"]
    expect tab.texts(css(".required .grip")) == ["3"]
    expect tab.attribute(css("polyline.plan"), "points") == "30,120 40,50 93,7"
    expect tab.texts(css(".hold:has(.tape) span")) == ["1", "Start", "4", "Top"]
    (wall, hold) = (tab.bounding_box(css(".surface")), tab.bounding_box(css(".required")))
    scale = 100.0 / wall.width
    expect ((hold.x + hold.width / 2.0 - wall.x) * scale).round() == 40.0
    expect ((hold.y + hold.height / 2.0 - wall.y) * scale).round() == 50.0
  })
}

test "a setter lays out a number of holds without placing each" with test_tabs {
  play(() => {
    event = spring_open()
    tab = event.ann.open_tab("/competitions/{event.id}/new-route")
    tab.type("Number of holds", "6")
    tab.click("Lay them out")
    expect tab.value("Intended sequence") == "1 2 3 4 5 6" and tab.count(css(".grip")) == 6
    expect not event.bo.open_tab("/competitions/{event.id}").is_visible("New route")
  })
}

test "laying out holds keeps a sequence that was typed first" with test_tabs {
  play(() => {
    event = spring_open()
    tab = event.ann.open_tab("/competitions/{event.id}/new-route")
    tab.type("Intended sequence", "1 2 4 7 10")
    tab.click("Lay them out")
    expect tab.value("Intended sequence") == "1 2 4 7 10" and tab.count(css(".grip")) == 10
  })
}

test "a route that's being set is still there after a look at the competition" with test_tabs {
  play(() => {
    event = spring_open()
    tab = event.ann.open_tab("/competitions/{event.id}/new-route")
    tab.click("Lay them out")
    tab.type("Name", "Roof")
    tab.click("Require hold 4")
    tab.click("Spring Open")
    tab.back()
    expect tab.count(css(".grip")) == 10
    tab.click("Open for testing")
    expect tab.texts(css("h1")) == ["Roof"] and tab.texts(css(".required .grip")) == ["4"]
  })
}

test "each form keeps what was tapped and typed through a reload or Back, until it's sent"
    with test_tabs {
  play(() => {
    (event, id) = open_route()
    (path, clicks, field, send) = each(
      ("/routes/{id}/attempt", ["Hold 1", "Hold 9", "Hold 8"][..], "Comment", "Post attempt"),
      ("/routes/{id}/edit", ["Hold 9", "Require hold 3"][..], "Name", "Save"),
      (
        "/competitions/{event.id}/new-route",
        ["Lay them out", "Take off hold 10", "Hold 2", "Require hold 3"][..],
        "Name",
        "Open for testing",
      ),
    )

    tab = event.ann.open_tab(path)
    for target in clicks { tab.click(target) }
    tab.type(field, "Long reach")
    entered = entries(tab, field)
    if each(true, false) {
      tab.reload()
    } else {
      tab.click("Competitions")
      tab.back()
    }

    expect entries(tab, field) == entered
    tab.click(send)
    expect tab.address() != path
    tab.visit(path)
    expect (entries(tab, field) == entered) == (send == "Save")
  })
}

test "an edit that's canceled doesn't come back" with test_tabs {
  play(() => {
    (event, id) = open_route()
    tab = event.ann.open_tab("/routes/{id}/edit")
    for target in ["Hold 9", "Cancel", "Edit"] { tab.click(target) }
    expect tab.value("Intended sequence") == "1 2 3 4 5 6 7 8"
  })
}

// A field, the sequence, the holds on the wall and those of them that are required.
fn entries(tab: BrowserTab, field: Str) -> (Text, Text, List<Text>, List<Text>) {
  sequence = tab.value(css("input[inputmode=decimal]"))
  (tab.value(field), sequence, tab.texts(css(".grip")), tab.texts(css(".required .grip")))
}

type Word = Int where 0 <= it <= 5

const words: List<Text> = ["1", "2", "3", "12", "1-3", "100"]

test "a button changes only the holds that it names, whatever else was typed" (picks: [Word; 5])
    with test_tabs {
  set_time_limit(5m)
  play(() => {
    (event, id) = open_route()
    typed = picks.map(pick => words[pick])
    tab = event.ann.open_tab("/routes/{id}/attempt")
    tab.type("Holds, in order", "1 {typed.join(" ")}")
    tab.click("Undo the last hold")
    tab.click("Hold 9")
    expect tab.value("Holds, in order") == "1 {typed[..4].join(" ")} 9"

    tab.visit("/competitions/{event.id}/new-route")
    tab.type("Intended sequence", typed.join(" "))
    tab.type("Number of holds", "3")
    for button in ["Lay them out", "Take off hold 3", "Hold 2"] { tab.click(button) }
    expect tab.value("Intended sequence") == (typed.filter(word => word != "3") + ["2"]).join(" ")
  })
}

test "a setter changes the hard section, which judges the attempts afresh, then deletes the route"
    with test_tabs {
  play(() => {
    (event, id) = open_route()
    for sequence in ["1 2 4 5 6 7 8", "1 2 3 4 5 7 8"] { _ = climb(event.bo, id, sequence) }
    tab = event.ann.open_tab("/routes/{id}")
    expect tab.texts(css("h3")) == ["Skips hold 6", "Variation"]
    tab.click("Edit")
    for hold in [6, 3] { tab.click("Require hold {hold}") }
    tab.click("Save")
    expect tab.texts(css("h3")) == ["Skips hold 3", "Variation"] and alerted(event.ann) == [[3]]
    expect event.bo.open_tab("/routes/{id}/edit").is_visible("Only a setter can do that.")

    tab.click("Edit")
    tab.click("Delete route")
    expect tab.is_visible("Its 2 attempts will go too. That can't be undone.")
    tab.click("Delete")
    expect tab.address() == "/competitions/{event.id}"
    expect tab.has_text(css(".empty"), "There are no routes yet.")
  })
}
