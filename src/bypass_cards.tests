// What a bypass's card shows. card_order.tests has where it goes.
import test_tabs { BrowserTab, css }
import server/scenarios
import ./account { on_a_phone }
import ./main { play }
import ./route_page
import ./scenes { Event, climb, open_route, repeat_button, watched }

with scenarios, test_tabs

// The holds that were climbed, of each method that a tab's cards show.
fn climbs_shown(tab: BrowserTab) -> Text {
  tab.texts(css(".bypass :is(.step-as_planned, .step-added)")).join(" ")
}

test "methods by the same crossing share a card, which shows the first and opens to show the rest" {
  play(() => {
    scene = watched()
    scene.climb(["1 2 3 9 7", "1 3 9 7 8", "1 2 3 9 7 8", "1 2 3 9 7 8"])
    expect scene.cards()
      == ["Skips holds 4, 5 and 6 | By 3 9 7 | 3 methods · 4 attempts | Not answered yet"]
    expect climbs_shown(scene.tab) == "1 2 3 9 7 8"
    scene.tab.click("Show 2 more methods")
    expect climbs_shown(scene.tab) == ["1 2 3 9 7 8", "1 3 9 7 8", "1 2 3 9 7"].join(" ")
    scene.tab.click("Show only the first method")
    expect climbs_shown(scene.tab) == "1 2 3 9 7 8"

    // The alert shows the earliest attempt, so its link opens the card.
    tab = scene.cy.open_tab("/")
    tab.click("Slab: skips holds 4, 5 and 6, by 3 9 7")
    expect tab.attribute(css("[aria-pressed=true]"), "aria-label") == "Draw 1 2 3 9 7 on the wall"
  })
}

test "a tester sees the same card once they've posted, and can withdraw from it but not answer" {
  play(() => {
    scene = watched()
    scene.climb(["1 2 3 9 7 8", "1 3 9 7 8", "2 3 9 7 8"])
    expect scene.event.add("Di", :tester).send(Server.route_page.get(scene.id)).findings is none
    tab = scene.event.bo.open_tab("/routes/{scene.id}")
    expect tab.count(css(".decision button")) == 0
    tab.click("Show 2 more methods")
    for position in ["first", "last"] {
      tab.click(css(".methods > li:{position}-child button", text: "Withdraw"))
      tab.click("Yes, withdraw it")
    }

    expect climbs_shown(tab) == "1 3 9 7 8"
      and tab.texts(css(".totals")) == ["1 method · 1 attempt"]
  })
}

test "a card with 30 methods fits on a phone, and opens to show each of them" {
  play(() => {
    scene = watched()
    (bo, tab) = (scene.event.bo, scene.tab)
    starts = ["", "1", "2", "1 2", "2 1", "1 2 1"]
    ends = ["8", "7 8", "8 7 8", "9 8", "8 8"]
    methods = starts.flat_map(start => ends.map(end => Text("{start} 3 9 7 {end}".trim())))
    for method in methods {
      _ = climb(bo, scene.id, method, "{method}: {"so easy ".repeat(120)}")
    }

    tab.resize(360, 640)
    expect scene.cards()
      == ["Skips holds 4, 5 and 6 | By 3 9 7 | 30 methods · 30 attempts | Not answered yet"]
    expect tab.bounding_box(css(".bypass")).height < 500.0  // The bars take the rest.
    expect tab.count(css(".bypass .decision button")) == 2 and tab.count(css(".repeat")) == 1
    expect not tab.overflows_horizontally(css("html"))

    tab.click("Show 29 more methods")
    expect methods.all(method => tab.is_visible("I climbed this too: {method}"))
    expect not tab.overflows_horizontally(css("html"))
    expect tab.texts(css(".summary")).count(it => it.starts_with("Leaves the plan")) == 30
    expect tab.texts(css(".tester")) == List.filled(30, Text("Bo"))
    expect tab.texts(css(".comment")).map(comment => Text(comment.cut(':').0)) == methods
    tab.click("Draw 2 3 9 7 8 on the wall")
    expect tab.attribute(css(".climb polyline"), "points") == "50,110 50,100 50,40 50,60 50,50"
    expect tab.texts(css(".skipped .grip")) == ["4", "5", "6"]
  })
}

test "a closed card fits on a phone with a touch screen, whose buttons are larger" {
  play(() => {
    (Event { bo, .. }, id) = open_route()
    _ = climb(bo, id, "1 2 1 3 9 7 8 8", "so easy ".repeat(120))
    for moves in 1..30 { _ = climb(bo, id, "3 9 7{" 8".repeat(moves)}") }
    tab = on_a_phone("Ann", "/routes/{id}")
    for target in [repeat_button("1 2 1 3 9 7 8 8"), "Show 29 more methods"] {
      expect tab.is_visible(target)
    }

    expect tab.bounding_box(css(".bypass")).height < 500.0  // The bars take the rest.
    expect not tab.overflows_horizontally(css("html"))
  })
}
