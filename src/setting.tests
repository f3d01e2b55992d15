import test_tabs { BrowserTab, css }
import server/scenarios { TestClient }
import ./account { joined }
import ./crew { let_in, spring_open }
import ./main { play }
import ./wall { ladder }
import ./route_page

with scenarios

// The plan is holds 1 to 8, of which 4, 5 and 6 are hard.
pub fn usual_details(name: Str = "Slab") -> RouteDetails {
  RouteDetails { name, grade: "6c", sequence: "1 2 3 4 5 6 7 8", required: [4, 5, 6] }
}

// Sets a route with the usual plan and a spare hold 9, and returns its id.
pub fn set_route(setter: TestClient, competition_id: Str, name: Str = "Slab") -> Text {
  setter.send(Server.setting.add(competition_id, ladder(9).first_spots, usual_details(name)))
}

test "a setter sees a route's plan, a tester only its holds, and an outsider nothing" {
  play(() => {
    event = spring_open()
    id = set_route(let_in(event.ann, event.id, "Cy", :setter), event.id)
    expect event.ann.send(Server.route_page.get(id)).findings?.required == [4, 5, 6]
    page = event.bo.send(Server.route_page.get(id))
    expect page.findings is none and page.setter == "Cy"
    expect page.holds.size == 9 and (page.start, page.top) == (1, 8)

    (stranger, waiting) = (joined("Di"), joined("Ed"))
    waiting.send(Server.crew.ask_to_join(event.id))
    for outsider in [stranger, waiting] {
      expect outsider.send(Server.route_page.get(id)) fails e and e.kind is :not_found
    }

    expect set_route(event.bo, event.id) fails e and e.message == "Only a setter can do that."
  })
}

test "a plan that can't be climbed, or has no hard section, is refused with a reason" {
  play(() => {
    (event, spots) = (spring_open(), ladder(4).first_spots)
    mistakes: List<(Text, List<HoldNumber>, Text)> = [
      ("", [1], "Enter at least one hold."),
      ("1 2 5", [2], "Hold 5 isn't on the wall."),
      ("1 2 4", [], "Mark at least one hold as part of the hard section."),
      ("1 2 4", [2, 3], "Hold 3 is in the hard section, but not in the sequence."),
    ]

    for (sequence, required, reason) in mistakes {
      details = RouteDetails { ..usual_details(), sequence, required }
      expect event.ann.send(Server.setting.add(event.id, spots, details)) fails e
        and e.message == reason
    }

    crowded = List.filled(100, spots[0])
    expect event.ann.send(Server.setting.add(event.id, crowded, usual_details())) fails e
      and e.message == "A route can have up to 99 holds."
  })
}

// ## Through the page

// Taps the wall at a spot.
pub fn tap_wall(tab: BrowserTab, x: Int, y: Int) {
  scale = tab.bounding_box("The wall").width / 100.0
  tab.point_at("The wall", F64(x) * scale, F64(y) * scale)
  tab.pointer_down()
  tab.pointer_up()
}

test "a setter places holds, marks the hard ones, and sees that drawn" with test_tabs {
  play(() => {
    event = spring_open()
    tab = event.ann.open_tab("/competitions/{event.id}")
    tab.click("New route")
    for (x, y) in [(30, 120), (60, 90), (40, 50), (98, 2), (20, 20)] { tap_wall(tab, x, y) }
    tab.click("Require hold 5")
    tab.click("Take off hold 5")
    expect tab.value("Intended sequence") == "1 2 3 4"
    tab.type("Intended sequence", "1 3")
    tab.click("Hold 4")
    tab.type("Name", "Roof")
    tab.type("Grade", "7a")
    tab.type("Color", "pink")
    tab.click("Open for testing")
    expect tab.is_visible("Mark at least one hold as part of the hard section.")
    tab.click("Require hold 3")
    tab.click("Open for testing")

    expect tab.is_visible("Roof") and tab.is_visible("7a · Pink holds · Set by Ann")
    expect tab.texts(css(".grip")) == ["1", "2", "3", "4"]
    expect tab.texts(css(".required .grip")) == ["3"]
    expect tab.attribute(css("polyline.plan"), "points") == "30,120 40,50 93,7"
  })
}

test "a setter lays out a number of holds without placing each" with test_tabs {
  play(() => {
    event = spring_open()
    tab = event.ann.open_tab("/competitions/{event.id}/new-route")
    tab.type("Number of holds", "6")
    tab.click("Lay them out")
    expect tab.value("Intended sequence") == "1 2 3 4 5 6" and tab.count(css(".grip")) == 6
    expect not event.bo.open_tab("/competitions/{event.id}").is_visible("New route")
  })
}
