// A name may have 100 characters, and has to fit wherever it's shown.
import test_tabs { css }
import server/scenarios { TestClient }
import ./account { on_a_phone }
import ./attempts { climb, open_route }
import ./crew { Event, position_of }
import ./main { play }
import ./people { invited }
import ./shortcuts { answer_first }
import ./state { CrewRole }

with scenarios, test_tabs

// They sign in as `login`.
fn Event.add_named(self, login: Str, name: Str, role: CrewRole) -> TestClient {
  (newcomer, _) = invited(login, :staff, full_name: name)
  newcomer.send(Server.crew.ask_to_join(@id))
  @ann.send(Server.crew.set_role(@id, position_of(@ann, @id, name), role))
  newcomer
}

const maria = "María del Carmen Fernández García"

test "a long name leaves all of its answer inside the card, on a phone" {
  play(() => {
    (event, id) = open_route()
    _ = climb(event.bo, id, "1 2 3 9 7 8")
    answer_first(event.add_named("maria", maria, :setter), id, :to_fix)
    tab = on_a_phone("Ann", "/routes/{id}")
    expect tab.texts(css(".status")) == ["{maria} marked it to fix"]
    (card, line) = (tab.bounding_box(css(".bypass")), tab.bounding_box(css(".status")))
    expect line.x >= card.x and line.x + line.width <= card.x + card.width
    expect not tab.overflows_horizontally(css("html, .bypass, .status"))
  })
}
