// A name may have 100 characters, and has to fit wherever it's shown.
import test_tabs { css }
import server/scenarios { TestClient }
import ../share/bypasses { Verdict }
import ./account { on_a_phone }
import ./crew
import ./main { play }
import ./people { invited }
import ./scenes {
  Event, answer_first, climb, move_hold, open_route, position_of, set_route, spring_open,
}
import ./state { CrewRole }

with scenarios, test_tabs

// They sign in as `login`.
fn Event.add_named(self, login: Str, name: Str, role: CrewRole) -> TestClient {
  (newcomer, _) = invited(login, :staff, full_name: name)
  newcomer.send(Server.crew.ask_to_join(@id))
  @ann.send(Server.crew.set_role(@id, position_of(@ann, @id, name), role))
  newcomer
}

const maria = "María del Carmen Fernández García"

test "a long name leaves all of its answer inside the card, on a phone" {
  play(() => {
    (event, id) = open_route()
    _ = climb(event.bo, id, "1 2 3 9 7 8")
    answer_first(event.add_named("maria", maria, :setter), id, :to_fix)
    tab = on_a_phone("Ann", "/routes/{id}")
    expect tab.texts(css(".status")) == ["{maria} marked it to fix"]
    (card, line) = (tab.bounding_box(css(".bypass")), tab.bounding_box(css(".status")))
    expect line.x >= card.x and line.x + line.width <= card.x + card.width
    expect not tab.overflows_horizontally(css("html, .bypass, .status"))
  })
}

// The wall has no names, and a hold's label may overhang it.
const all_that_shows = """
  html, header, main,
  main :is(div, p, span, li, td, a, article, strong, small):not(.sr-only, #wall *)
  """

test "no name is cut off or makes anything scroll sideways, on any screen that shows one" {
  set_time_limit(3m)
  play(() => {
    stem = each("W".repeat(99), "Fernandez ".repeat(9) + "Fernandez")
    event = spring_open()
    setter = event.add_named("setter", "{stem}a", :head_setter)
    tester = event.add_named("tester", "{stem}b", :tester)
    _ = event.add_named("newcomer", "{stem}c", :waiting)
    id = set_route(setter, event.id)
    for sequence in ["1 2", "1 3", "1 9 8", "1 7 8", "3 7 8"] {
      _ = climb(tester, id, sequence, "Hi")
    }

    for verdict in Verdict.all { answer_first(setter, id, verdict) }
    move_hold(setter, id, 2)
    _ = climb(setter, id, "1 3")

    tab = on_a_phone("setter", "/")
    competition: Text = "/competitions/{event.id}"
    for address in ["/", competition, "{competition}/crew", "/routes/{id}", "/people"] {
      tab.visit(address)
      if address == "/routes/{id}" { tab.click("1 attempt no longer counts") }
      for width in [360, 600, 820, 1280] {
        tab.resize(width, 640)
        expect tab.screen().contains(stem)
        expect not tab.overflows_horizontally(css(all_that_shows))
      }
    }
  })
}
